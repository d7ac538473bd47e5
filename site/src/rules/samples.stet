// Icons to start from.
import ./grid { Grid, Side }
import ./icon { Icon, repaint }

const rocket_drawing: Str = embed "samples/rocket.txt"
const potion_drawing: Str = embed "samples/potion.txt"
const mushroom_drawing: Str = embed "samples/mushroom.txt"

pub table Sample | title: Str | side: Side | drawing: Str {
  rocket         | "Rocket"   | 48         | rocket_drawing
  potion         | "Potion"   | 32         | potion_drawing
  mushroom       | "Mushroom" | 32         | mushroom_drawing
}

pub fn Sample.icon(self) -> Icon {
  var made = Icon.blank(@title, @side)
  made.apply(repaint(Grid.drawn(@side, @drawing)))
  made
}
