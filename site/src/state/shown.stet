// What the page draws.
import ../rules/grid { Grid, Side }
import ../rules/svg { Layer }
import ./workshop

pub data Version { key side: Side, grid: Grid, layers: List<Layer> }

pub live icon = workshop.icon

pub live versions = @icon.sides().map(side => {
  grid = @icon.version(side)
  Version { side, grid, layers: svg.layers(grid, @icon.palette) }
})

pub live current: Version = @versions.first_where(it => it.side == workshop.side)
  else panic("the size on the board is one of the icon's")
