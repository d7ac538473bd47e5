// Derives a small icon from a large one without blending. The large pixels under each small one
// vote for its color, and thin lines outvote flat areas.
import ./background
import ./corners
import ./grid { Grid, Ink, Point, Side, clear }
import ./outlines { Draft }
import ./palette { Palette }
import ./scale { Scale }
import ./thin_lines

// The fields count in this order: each only settles a tie in the ones before it.
data Votes {
  // How many edges of thin pixels face the transparent outside. An outline must not spring a leak.
  silhouette: Int = 0,
  // How much the thin pixels stand out from their neighbors.
  line: Int = 0,
  area: Int = 0,
}

data Candidate { ink: Ink, votes: Votes = Votes {} }

pub spec fn keeps_to(grid: Grid, palette: Palette) -> Bool {
  every point: Point { palette.offers(grid.at(point)) }
}

pub fn derive(large: Grid, side: Side, palette: Palette) -> Grid {
  proved require keeps_to(large, palette)
  claim result.side == side and keeps_to(result, palette)

  var draft = vote(large, side, palette)

  // Darker lines come last, so that no other can open them again.
  draft.close_gaps(:any_line)
  draft.close_gaps(:darker_line)
  var small = take draft.small

  // A slanted line claims each cell that it clips, which doubles its corners. The cells that it
  // covers least are the first to be given back.
  lines = draft.lines
  for cell in lines.keys().sorted_by(it => (lines[it], corners.outermost_first(it, side))) {
    if corners.ink_behind(small, cell) is some(ink) { small.set(cell, ink) }
  }

  small
}

fn vote(large: Grid, side: Side, palette: Palette) -> Draft {
  proved require keeps_to(large, palette)
  claim result.small.side == side and identical(result.palette, palette)
  claim outlines.keeps_to_palette(result)

  (scale, cutout) = (Scale { large: large.side, small: side }, background.removed(large))
  var draft = Draft { large, cutout, palette, scale, small: Grid.blank(side) }
  for cell in draft.small.points() {
    standing = candidates(large, scale, cell, palette)
    winner = decide(standing, large, scale, cell, palette)
    draft.small.set(cell, winner.ink)
    if winner.votes.line > 0 { draft.lines[cell] = winner.votes.area }
    if standing.size > 1 { draft.contested.push((cell, standing.map(it => it.ink))) }
  }

  draft
}

fn decide(
  standing: [Candidate],
  large: Grid,
  scale: Scale,
  cell: Point,
  palette: Palette,
) -> Candidate {
  claim standing.has(result)

  winner = elect(standing, palette)
  if not cell.is_on_rim(scale.small) or background.of(large) != winner.ink { return winner }

  // A narrow margin of background votes as if it were the outline, so it gives way to a real one.
  frames =
    standing.filter(it => background.yields_to(it.ink, winner.ink, cell, large, scale, palette))
  if frames.is_empty() { winner } else { elect(frames, palette) }
}

// A tie goes to the darker color and never depends on position, so a mirrored icon stays mirrored.
fn elect(standing: [Candidate], palette: Palette) -> Candidate {
  claim standing.has(result)

  winner = standing.max_by(it => {
    (it.votes.silhouette, it.votes.line, it.votes.area, palette.darkness(it.ink), it.ink)
  })

  winner else panic("every small pixel has a large one under it")
}

fn candidates(large: Grid, scale: Scale, cell: Point, palette: Palette) -> List<Candidate> {
  proved require keeps_to(large, palette)
  claim every candidate in result { palette.offers(candidate.ink) }

  // Most cells lie wholly in a flat area, and needn't be searched for lines.
  points = scale.points_under(cell)
  first_ink = large.at(points[0])
  if points.all(point => large.at(point) == first_ink) { return [Candidate { ink: first_ink }] }

  var standing = List<Candidate>()
  for point in points {
    ink = large.at(point)
    place = standing.find_where(it => it.ink == ink) else standing.size
    if place == standing.size { standing.push(Candidate { ink }) }

    edit votes = standing[place].votes
    votes.area += scale.shared_area(point, cell)
    if thin_lines.speaks_for(point, cell, large, scale) {
      votes.silhouette += point.beside().count(other => large.at(other) == clear)
      votes.line += 1 + point.beside().sum(other => contrast(ink, large.at(other), palette))
    }
  }

  standing
}

fn contrast(ink: Ink, other: Ink, palette: Palette) -> Int {
  (palette.darkness(ink) - palette.darkness(other)).abs()
}
