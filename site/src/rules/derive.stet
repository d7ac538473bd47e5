// Derives a small icon from a large one without blending. A pixel of the small one is called a
// cell. This file has the draft and the stages that it goes through, in order. The vote, the
// background and the gaps each have a part of their own.
import ./corners
import ./grid { Grid, Ink, Point, Side, clear }
import ./palette { Palette, keeps_to }
import ./scale { Scale }
import ./shapes
import ./thin_lines

part derive/vote, derive/background, derive/gaps

pub fn derive(large: Grid, side: Side, palette: Palette) -> Grid {
  proved require keeps_to(large, palette)
  claim result.side == side and keeps_to(result, palette)

  var draft = Draft(large, side, palette)

  // 1. The pixels under each cell vote for its ink. Thin lines outvote flat areas, since by area
  // alone they would vanish.
  draft.vote()

  // 2. Each cell was voted on by itself, so a line can have lost both of the cells that it runs
  // between. A line of any color takes one back, where that can't cost an outline its place.
  draft.close_gaps(Draft.displaces_no_outline)

  // 3. Elsewhere a picture can't settle which color is the outline, so it's the darkest. This comes
  // second, so that no lighter line can open it again.
  draft.close_gaps(Draft.is_darker_than_both)

  // 4. A slanted line has now taken each cell that it clips, which doubles its corners.
  draft.thin_corners()

  take draft.small
}

// A small icon that's being derived. The stages only change its last three fields.
type Draft {
  large: Grid,
  background: Ink?,
  // The original with its background removed, so all that's outside its shapes is transparent.
  cutout: Grid,
  palette: Palette,
  scale: Scale,
  small: Grid,
  // The cells that went to a line and not to a flat area, and how much of each the line covers.
  lines: Map<Point, Int> = Map(),
  // The cells that have several inks under them, with those inks. A line can only be lost there.
  contested: List<(Point, List<Ink>)> = [],
}
  // Each ink that a cell has, or could be given, is one of the palette's.
  claim keeps_to(@large, @palette) and keeps_to(@small, @palette)
  claim every (_, inks) in @contested { inks.all(ink => @palette.offers(ink)) }

fn Draft.new(large: Grid, side: Side, palette: Palette) -> Draft {
  proved require keeps_to(large, palette)

  background = background_of(large)
  Draft {
    large,
    background,
    cutout: without_background(large, background),
    palette,
    scale: Scale { large: large.side, small: side },
    small: Grid.blank(side),
  }
}

// The original's pixels that a cell shows.
fn Draft.sources(self, cell: Point) -> List<Point> {
  @scale.points_under(cell).filter(point => @large.at(point) == @small.at(cell))
}

fn Draft.is_darkest(self, ink: Ink, others: [Ink]) -> Bool {
  others.all(other => @palette.darkness(ink) > @palette.darkness(other))
}

// The cells that a line covers least are the first to be given back.
fn Draft.thin_corners(edit self) {
  claim @small.side == old @small.side and identical(@palette, old @palette)

  cells = @lines.keys().sorted_by(it => (@lines[it], corners.outermost_first(it, @small.side)))
  for cell in cells {
    if corners.ink_behind(@small, cell) is some(ink) { @small.set(cell, ink) }
  }
}
