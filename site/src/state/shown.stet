// What the page draws, which is the icon as it will be once the change in progress is made.
import ../rules/grid { Grid, Point, Side }
import ../rules/icon { Icon }
import ../rules/svg { Layer }
import ./gesture
import ./mixing
import ./workshop

pub data Version { key side: Side, grid: Grid, layers: List<Layer>, retouched: List<Point> }

pub live icon = workshop.icon.after(mixing.trial).after(gesture.change)

pub live versions = versions_of(@icon)

pub live current: Version = @versions.first_where(it => it.side == workshop.side)
  else panic("the size on the board is one of the icon's")

pub fn versions_of(drawn: Icon) -> List<Version> {
  drawn.sides().map(side => {
    grid = drawn.version(side)
    Version {
      side,
      grid,
      layers: svg.layers(grid, drawn.palette),
      retouched: drawn.retouched(side),
    }
  })
}
