// Icons to start from.
import ./grid { Grid, Side }
import ./icon { Dab, Icon, repaint }

const rocket_drawing: Str = embed "samples/rocket.txt"
const small_rocket_drawing: Str = embed "samples/rocket_16.txt"
const potion_drawing: Str = embed "samples/potion.txt"
const mushroom_drawing: Str = embed "samples/mushroom.txt"

pub table Sample | title: Str | side: Side | drawing: Str {
  rocket         | "Rocket"   | 48         | rocket_drawing
  potion         | "Potion"   | 32         | potion_drawing
  mushroom       | "Mushroom" | 32         | mushroom_drawing
}

pub fn Sample.icon(self) -> Icon {
  var made = Icon.blank(@title, @side)
  made.apply(repaint(Grid.drawn(@side, @drawing)))
  if self == :rocket {
    retouch_to_match(edit made, Grid.drawn(16, small_rocket_drawing))
  }

  made
}

fn retouch_to_match(edit made: Icon, wanted: Grid) {
  derived = made.version(wanted.side)
  points = wanted.points().filter(point => wanted.at(point) != derived.at(point))
  made.apply(:paint(wanted.side, points.map(point => Dab { point, ink: wanted.at(point) })))
}
