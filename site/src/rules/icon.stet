// One icon at several sizes. Only the large version and the retouches are kept, and the smaller
// versions are worked out from them, so they can never fall behind. The words that the claims
// here use are defined in icon_claims.stet.
import ./derive { derive }
import ./grid { Grid, Ink, Point, Side }
import ./icon_file { IconFile }
import ./palette { Palette, Rgb, differ_only_in, is_color, keeps_to }

part icon_claims

pub const large_sides: List<Side> = [32, 48, 64]

table smaller_sides(large: Side) -> List<Side> {
  64   => [48, 32, 24, 16]
  48   => [32, 24, 16]
  else => [24, 16, 12]
}

// A pixel of one of the smaller versions.
pub data Spot { side: Side, point: Point }

pub data Dab { point: Point, ink: Ink }

// Everything that can be done to an icon. Painting a smaller size retouches it. An import paints
// with a palette that may have more colors. A swatch that the large version uses is removed by
// giving its pixels a replacement.
pub type Change =
  | paint(side: Side, dabs: List<Dab>)
  | paint_with(side: Side, dabs: List<Dab>, palette: Palette)
  | release(side: Side, points: List<Point>)
  | set_color(ink: Ink, color: Rgb)
  | remove_unused_swatch(ink: Ink)
  | remove_swatch(ink: Ink, replacement: Ink)
  | rename(name: Text)

// The change that paints every pixel of a size as it is in `grid`.
pub fn repaint(grid: Grid) -> Change {
  :paint(grid.side, grid.points().map(point => Dab { point, ink: grid.at(point) }))
}

pub type Icon {
  pub readonly name: Text,
  pub readonly palette: Palette,
  pub readonly large: Grid,
  pub readonly retouches: Map<Spot, Ink> = Map(),
}
  claim keeps_to(@large, @palette)
  claim every _, ink in @retouches { @palette.offers(ink) }

pub Icon is StandIn {
  fn stand_in(self) -> IconFile { IconFile.of(self) }

  fn from_stand_in(take file: IconFile) -> Icon? { file.icon() }
}

const starter_palette = Palette.starter()

pub fn Icon.blank(name: Str, side: Side, palette: Palette = starter_palette) -> Icon {
  Icon { name, palette, large: Grid.blank(side) }
}

// Every size of the icon, from the largest down.
pub fn Icon.sides(self) -> List<Side> { [@large.side] + smaller_sides(@large.side) }

// The icon at one size, as it's shown and exported.
pub fn Icon.version(self, side: Side) -> Grid {
  claim result.side == side and keeps_to(result, @palette)
  claim is_version_of(self, side, result)

  if side == @large.side { return @large }
  var small = derive(@large, side, @palette)
  for spot, ink in @retouches {
    if spot.side == side { small.set(spot.point, ink) }
  }

  small
}

pub fn Icon.retouched(self, side: Side) -> List<Point> {
  claim every point: Point { result.has(point) == @retouches.has(Spot { side, point }) }

  @retouches.keys().filter(spot => spot.side == side).map(spot => spot.point)
}

// The change that releases every retouch of one size.
pub fn Icon.full_release(self, side: Side) -> Change {
  claim result is :release(released, points) and released == side and every spot, _ in @retouches {
    if spot.side == side { points.has(spot.point) }
  }

  :release(side, @retouched(side))
}

pub fn Icon.uses(self, ink: Ink) -> Bool { @large.has(ink) or @is_retouched_in(ink) }

pub fn Icon.is_retouched_in(self, ink: Ink) -> Bool { @retouches.any((_, other) => other == ink) }

pub fn Icon.sides_retouched_in(self, ink: Ink) -> List<Side> {
  @sides().filter(side => @retouches.any((spot, other) => spot.side == side and other == ink))
}

// A retouch lasts until it's released, so its color has to stay in the palette until then.
pub fn Icon.can_remove(self, ink: Ink) -> Bool {
  @palette.colors.has(ink) and @palette.colors.size > 1 and not @is_retouched_in(ink)
}

// This is the only way to change an icon. It leaves out any part of a change that would break a
// rule, such as paint in a color that another tab has just removed.
pub fn Icon.apply(edit self, change: Change) {
  claim never panics
  claim does_as_asked(change, old self, self)
  claim spares_retouches(change, old self, self)
  claim spares_large(change, old self, self)
  claim spares_colors(change, old self, self)

  match change {
    :paint(side, dabs) => @paint(side, dabs)
    :paint_with(side, dabs, wider) => if @sides().has(side) and wider.includes(@palette) {
      @palette = wider
      @paint(side, dabs)
    }
    :release(side, points) =>
      @retouches.retain((spot, _) => { spot.side != side or not points.has(spot.point) })
    :set_color(ink, color) => @palette.set(ink, color)
    :remove_unused_swatch(ink) => if not @uses(ink) { @palette.remove(ink) }
    :remove_swatch(ink, replacement) => @remove_swatch(ink, replacement)
    :rename(name) => @name = name
  }
}

pub fn Icon.after(self, change: read Change?) -> Icon {
  // The page makes every change through here, so this has to keep to it as `apply` does.
  claim every spot: Spot {
    result.retouches.get(spot) == @retouches.get(spot)
      or (change is some(made) and aims_at(made, spot, @large.side))
  }

  var changed = copy self
  if change is some(made) { changed.apply(made) }
  changed
}

fn Icon.remove_swatch(edit self, ink: Ink, replacement: Ink) {
  if not @can_remove(ink) or replacement == ink or not @palette.offers(replacement) { return }
  @large.replace(ink, replacement)
  @palette.remove(ink)
}

fn Icon.paint(edit self, side: Side, dabs: [Dab]) {
  if side == @large.side { @paint_large(dabs) } else if @sides().has(side) { @retouch(side, dabs) }
}

fn Icon.paint_large(edit self, dabs: [Dab]) {
  claim identical(@retouches, old @retouches) and @large.side == old @large.side
  claim identical(@palette, old @palette)
  claim is_painted_by(dabs, old self, self)

  // importing.own_picture_changes_nothing needs this.
  claim if dabs.is_empty() { identical(self, old self) }

  for dab in dabs {
    if @palette.offers(dab.ink) { @large.set(dab.point, dab.ink) }
  }
}

fn Icon.retouch(edit self, side: Side, dabs: [Dab]) {
  claim @large == old @large and identical(@palette, old @palette)
  claim is_retouched_by(side, dabs, old self, self)

  // importing.own_picture_changes_nothing needs this.
  claim if dabs.is_empty() { identical(self, old self) }

  for dab in dabs {
    if @palette.offers(dab.ink) and dab.point.is_within(side) {
      @retouches[Spot { side, point: dab.point }] = dab.ink
    }
  }
}
