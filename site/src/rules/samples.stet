// Icons to start from.
import ./grid { Grid, Side }
import ./icon { Dab, Icon }

const rocket_drawing: Str = embed "samples/rocket.txt"
const potion_drawing: Str = embed "samples/potion.txt"
const mushroom_drawing: Str = embed "samples/mushroom.txt"

pub table Sample | title: Str | side: Side | drawing: Str {
  rocket         | "Rocket"   | 48         | rocket_drawing
  potion         | "Potion"   | 32         | potion_drawing
  mushroom       | "Mushroom" | 32         | mushroom_drawing
}

pub fn Sample.icon(self) -> Icon {
  drawing = Grid.drawn(@side, @drawing)
  var icon = Icon.blank(@title, @side)
  icon.apply(:paint(@side, drawing.points().map(point => Dab { point, ink: drawing.at(point) })))
  icon
}
