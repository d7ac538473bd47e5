// What the page draws, which is the icon as it will be once the change in progress is made.
import ../rules/grid { Grid, Point, Side }
import ../rules/svg { Layer }
import ./gesture
import ./mixing
import ./workshop

pub data Version { key side: Side, grid: Grid, layers: List<Layer>, retouched: List<Point> }

pub live icon = workshop.icon.after(mixing.trial).after(gesture.change)

pub live versions = @icon.sides().map(side => {
  grid = @icon.version(side)
  Version { side, grid, layers: svg.layers(grid, @icon.palette), retouched: @icon.retouched(side) }
})

pub live current: Version = @versions.first_where(it => it.side == workshop.side)
  else panic("the size on the board is one of the icon's")
