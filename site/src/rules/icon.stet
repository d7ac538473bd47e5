// One icon at several sizes. Only the large version and the retouches are kept, and the smaller
// versions are worked out from them, so they can never fall behind.
import ./derive { derive }
import ./grid { Grid, Ink, Point, Side }
import ./icon_file { IconFile }
import ./palette { Palette, Rgb, differ_only_in, is_color, keeps_to }

pub const large_sides: List<Side> = [32, 48, 64]

table smaller_sides(large: Side) -> List<Side> {
  64   => [48, 32, 24, 16]
  48   => [32, 24, 16]
  else => [24, 16, 12]
}

// A pixel of one of the smaller versions.
pub data Spot { side: Side, point: Point }

pub data Dab { point: Point, ink: Ink }

// Everything that can be done to an icon. Painting a smaller size retouches it. An import paints
// with a palette that may have more colors. A swatch that the large version uses is removed by
// giving its pixels a replacement.
pub type Change =
  | paint(side: Side, dabs: List<Dab>)
  | paint_with(side: Side, dabs: List<Dab>, palette: Palette)
  | release(side: Side, points: List<Point>)
  | set_color(ink: Ink, color: Rgb)
  | remove_unused_swatch(ink: Ink)
  | remove_swatch(ink: Ink, replacement: Ink)
  | rename(name: Text)

// The change that paints every pixel of a size as it is in `grid`.
pub fn repaint(grid: Grid) -> Change {
  :paint(grid.side, grid.points().map(point => Dab { point, ink: grid.at(point) }))
}

pub type Icon {
  pub readonly name: Text,
  pub readonly palette: Palette,
  pub readonly large: Grid,
  pub readonly retouches: Map<Spot, Ink> = Map(),
}
  claim keeps_to(@large, @palette)
  claim every _, ink in @retouches { @palette.offers(ink) }

pub Icon is StandIn {
  fn stand_in(self) -> IconFile { IconFile.of(self) }

  fn from_stand_in(take file: IconFile) -> Icon? { file.icon() }
}

const starter_palette = Palette.starter()

pub fn Icon.blank(name: Str, side: Side, palette: Palette = starter_palette) -> Icon {
  Icon { name, palette, large: Grid.blank(side) }
}

// Every size of the icon, from the largest down.
pub fn Icon.sides(self) -> List<Side> { [@large.side] + smaller_sides(@large.side) }

// The icon at one size, as it's shown and exported.
pub fn Icon.version(self, side: Side) -> Grid {
  claim result.side == side and keeps_to(result, @palette)
  claim every spot, ink in @retouches {
    if spot.side == side and side != @large.side and spot.point.is_within(side) {
      result.at(spot.point) == ink
    }
  }

  claim if side == @large.side { result == @large }

  // Wherever there's no retouch, a smaller size follows the original.
  claim if side != @large.side {
    every point: Point {
      @retouches.has(Spot { side, point })
        or result.at(point) == derive(@large, side, @palette).at(point)
    }
  }

  if side == @large.side { return @large }
  var small = derive(@large, side, @palette)
  for spot, ink in @retouches {
    if spot.side == side { small.set(spot.point, ink) }
  }

  small
}

pub fn Icon.retouched(self, side: Side) -> List<Point> {
  claim every point: Point { result.has(point) == @retouches.has(Spot { side, point }) }

  @retouches.keys().filter(spot => spot.side == side).map(spot => spot.point)
}

// The change that releases every retouch of one size.
pub fn Icon.full_release(self, side: Side) -> Change {
  claim result is :release(released, points) and released == side and every spot, _ in @retouches {
    if spot.side == side { points.has(spot.point) }
  }

  :release(side, @retouched(side))
}

pub fn Icon.uses(self, ink: Ink) -> Bool { @large.has(ink) or @is_retouched_in(ink) }

pub fn Icon.is_retouched_in(self, ink: Ink) -> Bool { @retouches.any((_, other) => other == ink) }

pub fn Icon.sides_retouched_in(self, ink: Ink) -> List<Side> {
  @sides().filter(side => @retouches.any((spot, other) => spot.side == side and other == ink))
}

// A retouch lasts until it's released, so its color has to stay in the palette until then.
pub fn Icon.can_remove(self, ink: Ink) -> Bool {
  @palette.colors.has(ink) and @palette.colors.size > 1 and not @is_retouched_in(ink)
}

// Whether the change is a stroke on this very pixel of this very size.
spec fn aims_at(change: Change, spot: Spot, large_side: Side) -> Bool {
  match change {
    :paint(side, dabs) | :paint_with(side, dabs, _) =>
      side != large_side and side == spot.side and dabs.any(it => it.point == spot.point)
    :release(side, points) => side == spot.side and points.has(spot.point)
    else => false
  }
}

// Paint only takes if it's on the board, and in one of the palette's colors.
spec fn takes(dab: Dab, spot: Spot, palette: Palette) -> Bool {
  dab.point == spot.point and spot.point.is_within(spot.side) and palette.offers(dab.ink)
}

// The ink that the dabs leave on a pixel, if they leave any. A later dab covers an earlier one.
spec fn top_coat(dabs: [Dab], spot: Spot, palette: Palette) -> Ink? {
  claim match result {
    some(ink) => dabs.any(dab => takes(dab, spot, palette) and dab.ink == ink)
    none => not dabs.any(dab => takes(dab, spot, palette))
  }

  last = try dabs.last()
  if takes(last, spot, palette) { last.ink } else { top_coat(dabs[..dabs.size - 1], spot, palette) }
}

// Each pixel that the paint took on has a retouch in that ink, and every other is as it was.
spec fn is_retouched_by(side: Side, dabs: [Dab], was: Icon, now: Icon) -> Bool {
  every spot: Spot {
    if spot.side == side and top_coat(dabs, spot, now.palette) is some(ink) {
      now.retouches.get(spot) == ink
    } else {
      now.retouches.get(spot) == was.retouches.get(spot)
    }
  }
}

// The same, for the pixels of the large version.
spec fn is_painted_by(dabs: [Dab], was: Icon, now: Icon) -> Bool {
  every point: Point {
    coat = top_coat(dabs, Spot { side: was.large.side, point }, now.palette)
    now.large.at(point) == (coat else was.large.at(point))
  }
}

// Paint goes on the large version, or retouches a smaller one. A size that the icon lacks takes
// none.
spec fn is_painted_at(side: Side, dabs: [Dab], was: Icon, now: Icon) -> Bool {
  if side == was.large.side {
    is_painted_by(dabs, was, now)
  } else if was.sides().has(side) {
    is_retouched_by(side, dabs, was, now)
  } else {
    identical(now, was)
  }
}

// Both swatches are there, one is left to draw with, and no retouch needs the one that goes.
spec fn may_remove(ink: Ink, replacement: Ink, icon: Icon) -> Bool {
  icon.palette.colors.has(ink)
    and icon.palette.offers(replacement)
    and replacement != ink
    and icon.palette.colors.size > 1
    and every _, other in icon.retouches { other != ink }
}

// Just that ink's pixels have the replacement, and just its swatch has left the row.
spec fn is_removed_for(ink: Ink, replacement: Ink, was: Icon, now: Icon) -> Bool {
  now.palette.colors.keys() == was.palette.colors.keys().filter(other => other != ink)
    and every point: Point {
      now.large.at(point)
        == if was.large.at(point) == ink { replacement } else { was.large.at(point) }
    }
}

// This is the only way to change an icon. It leaves out any part of a change that would break a
// rule, such as paint in a color that another tab has just removed.
pub fn Icon.apply(edit self, change: Change) {
  claim never panics

  // A retouch lasts until it's released, or is itself painted over.
  claim every spot, ink in old @retouches {
    aims_at(change, spot, @large.side) or @retouches.get(spot) == ink
  }

  // No retouch appears on a pixel that the change wasn't aimed at.
  claim every spot, _ in @retouches {
    aims_at(change, spot, @large.side) or (old @retouches).has(spot)
  }

  // A painted pixel gets the ink that it was painted in, at whichever size.
  claim if change is :paint(side, dabs) { is_painted_at(side, dabs, old self, self) }

  // So does one that an import paints, and its colors come with it.
  claim if change is :paint_with(side, dabs, wider)
      and @sides().has(side)
      and wider.includes(old @palette) {
    identical(@palette, wider) and is_painted_at(side, dabs, old self, self)
  }

  claim if change is :release(side, points) {
    every point in points { not @retouches.has(Spot { side, point }) }
  }

  claim if change is :remove_swatch(ink, replacement) {
    if may_remove(ink, replacement, old self) {
      is_removed_for(ink, replacement, old self, self)
    } else {
      identical(self, old self)
    }
  }

  // Work on a small size never harms the large one.
  claim @large == old @large
    or (change is :paint(side, _) | :paint_with(side, _, _) and side == @large.side)
    or change is :remove_swatch(_, _)
  claim @large.side == old @large.side

  // Drawing never changes a color, so a retouch keeps its look as well as its ink.
  claim identical(@palette, old @palette)
    or change is :set_color(_, _)
      | :remove_unused_swatch(_)
      | :remove_swatch(_, _)
      | :paint_with(_, _, _)

  // An import may add colors, but never changes or removes one.
  claim if change is :paint_with(_, _, _) {
    every ink, color in (old @palette).colors { @palette.colors.get(ink) == color }
  }

  // A change to one color leaves the others as they were.
  claim if change is :set_color(ink, _) | :remove_unused_swatch(ink) | :remove_swatch(ink, _) {
    differ_only_in(ink, old @palette, @palette)
  }

  claim if change is :set_color(ink, color) and is_color(ink) { @palette.colors.get(ink) == color }

  // So a retouch only looks different if its own color is set.
  claim every _, ink in old @retouches {
    @palette.colors.get(ink) == (old @palette).colors.get(ink)
      or (change is :set_color(changed, _) and changed == ink)
  }

  match change {
    :paint(side, dabs) => @paint(side, dabs)
    :paint_with(side, dabs, wider) => if @sides().has(side) and wider.includes(@palette) {
      @palette = wider
      @paint(side, dabs)
    }
    :release(side, points) =>
      @retouches.retain((spot, _) => { spot.side != side or not points.has(spot.point) })
    :set_color(ink, color) => @palette.set(ink, color)
    :remove_unused_swatch(ink) => if not @uses(ink) { @palette.remove(ink) }
    :remove_swatch(ink, replacement) => @remove_swatch(ink, replacement)
    :rename(name) => @name = name
  }
}

pub fn Icon.after(self, change: read Change?) -> Icon {
  // The page makes every change through here, so this has to keep to it as `apply` does.
  claim every spot: Spot {
    result.retouches.get(spot) == @retouches.get(spot)
      or (change is some(made) and aims_at(made, spot, @large.side))
  }

  var changed = copy self
  if change is some(made) { changed.apply(made) }
  changed
}

// What the designer sees: a pixel that she has just released is the derived one again.
pub proof fn released_pixel_is_derived(icon: Icon, side: Side, points: List<Point>, point: Point) {
  require side != icon.large.side and points.has(point)

  claim if derive(icon.large, side, icon.palette) returns derived {
    if icon.after(some(:release(side, points))).version(side) returns shown {
      shown.at(point) == derived.at(point)
    }
  }
}

// And a pixel that she has just painted shows her color, at any size.
pub proof fn painted_pixel_shows(icon: Icon, side: Side, dabs: List<Dab>, dab: Dab) {
  require icon.sides().has(side) and dab.point.is_within(side) and icon.palette.offers(dab.ink)
  require dabs.has(dab) and dabs.all(other => other.point != dab.point or other.ink == dab.ink)

  claim if icon.after(some(:paint(side, dabs))).version(side) returns shown {
    shown.at(dab.point) == dab.ink
  }

  prove top_coat(dabs, Spot { side, point: dab.point }, icon.palette) == dab.ink
}

// And a retouch goes on showing after any change that isn't aimed at it.
pub proof fn retouch_still_shows(icon: Icon, change: Change?, spot: Spot, ink: Ink) {
  require icon.retouches.get(spot) == ink
  require spot.side != icon.large.side and spot.point.is_within(spot.side)

  claim if icon.after(change).version(spot.side) returns shown {
    shown.at(spot.point) == ink or (change is some(made) and aims_at(made, spot, icon.large.side))
  }
}

// Whatever she asks to remove, a pixel of the original only looks different if its own swatch has
// gone, and then it's her choice. No retouch looks different at all.
pub proof fn removal_spares_other_work(icon: Icon, ink: Ink, replacement: Ink, point: Point) {
  claim if icon.after(some(:remove_swatch(ink, replacement))) returns now {
    if icon.large.at(point) == ink and not now.palette.offers(ink) {
      now.palette.colors.get(now.large.at(point)) == icon.palette.colors.get(replacement)
    } else {
      now.palette.colors.get(now.large.at(point)) == icon.palette.colors.get(icon.large.at(point))
    }
  }

  claim if icon.after(some(:remove_swatch(ink, replacement))) returns now {
    every spot, kept in icon.retouches {
      now.retouches.get(spot) == kept
        and now.palette.colors.get(kept) == icon.palette.colors.get(kept)
    }
  }
}

fn Icon.remove_swatch(edit self, ink: Ink, replacement: Ink) {
  if not @can_remove(ink) or replacement == ink or not @palette.offers(replacement) { return }
  @large.replace(ink, replacement)
  @palette.remove(ink)
}

fn Icon.paint(edit self, side: Side, dabs: [Dab]) {
  if side == @large.side { @paint_large(dabs) } else if @sides().has(side) { @retouch(side, dabs) }
}

fn Icon.paint_large(edit self, dabs: [Dab]) {
  claim identical(@retouches, old @retouches) and @large.side == old @large.side
  claim identical(@palette, old @palette)
  claim is_painted_by(dabs, old self, self)
  claim if dabs.is_empty() { identical(self, old self) }

  for dab in dabs {
    if @palette.offers(dab.ink) { @large.set(dab.point, dab.ink) }
  }
}

fn Icon.retouch(edit self, side: Side, dabs: [Dab]) {
  claim @large == old @large and identical(@palette, old @palette)
  claim is_retouched_by(side, dabs, old self, self)
  claim if dabs.is_empty() { identical(self, old self) }

  for dab in dabs {
    if @palette.offers(dab.ink) and dab.point.is_within(side) {
      @retouches[Spot { side, point: dab.point }] = dab.ink
    }
  }
}
