// Each cell is voted on by itself, so a line can lose both of the cells that it runs between. It
// then vanishes there, or lets its filling meet the ground. This gives the line one of the two
// back.
import ./corners
import ./derive { keeps_to }
import ./grid { Grid, Ink, Point, clear }
import ./palette { Palette }
import ./scale { Scale }

// A small icon whose cells have been voted on.
pub data Draft {
  large: Grid,
  // The original with its background removed, so all that's outside its shapes is transparent.
  cutout: Grid,
  palette: Palette,
  scale: Scale,
  small: Grid,
  // The cells that went to a line and not to a flat area, and how much of each the line covers.
  lines: Map<Point, Int> = Map(),
  // The cells that have several inks under them, with those inks. A line can only be lost there.
  contested: List<(Point, List<Ink>)> = [],
}

// Each ink that a cell has, or could be given, is one of the palette's.
pub spec fn keeps_to_palette(draft: Draft) -> Bool {
  keeps_to(draft.small, draft.palette)
    and every (_, inks) in draft.contested { inks.all(ink => draft.palette.offers(ink)) }
}

// Which lines may close their gaps.
pub type Round = any_line | darker_line

// Every gap is found before any is closed, so a mirrored icon stays mirrored.
pub fn Draft.close_gaps(edit self, round: Round) {
  proved require keeps_to_palette(self)
  claim keeps_to_palette(self)
  claim @small.side == old @small.side and identical(@palette, old @palette)

  var gaps = List<(Point, Ink)>()
  for (cell, inks) in @contested {
    invariant every (_, ink) in gaps { @palette.offers(ink) }

    if @lost_line(cell, inks, round) is some(ink) { gaps.push((cell, ink)) }
  }

  for (cell, ink) in gaps {
    @small.set(cell, ink)
    @lines[cell] = @area_of(ink, cell)
  }
}

// The darkest line that's missing between the cell and one beside it, and belongs in this one.
fn Draft.lost_line(self, cell: Point, inks: [Ink], round: Round) -> Ink? {
  claim if result is some(ink) { inks.has(ink) }

  var lost = List<Ink>()
  for other in cell.beside() {
    rivals = inks.filter(it => it != clear and it != @small.at(cell) and it != @small.at(other))
    for (ground, inner) in [(cell, other), (other, cell)] {
      if rivals.is_empty() or not @is_ground_for(ground, inner) { continue }
      lost += rivals.filter(ink => {
        @may_return(ink, ground, inner, round)
          and @divides(ink, ground, inner)
          and @fit(ink, cell) >= @fit(ink, other)
      })
    }
  }

  lost.max_by(ink => (@palette.darkness(ink), ink))
}

// A shape is drawn on the outside, or on a flat area that goes on for another cell. But nothing
// that's inside a shape takes the place of its silhouette.
fn Draft.is_ground_for(self, ground: Point, inner: Point) -> Bool {
  if @is_outside(ground) { return true }
  beyond = ground.moved(ground.x - inner.x, ground.y - inner.y)
  @small.at(beyond) == @small.at(ground)
    and not @lines.has(beyond)
    and not [ground, inner].any(cell => @is_silhouette(cell))
}

fn Draft.may_return(self, ink: Ink, ground: Point, inner: Point, round: Round) -> Bool {
  (ground_ink, inner_ink) = (@small.at(ground), @small.at(inner))
  if round == :darker_line { return @is_darkest(ink, [ground_ink, inner_ink]) }
  if not ground.is_within(@small.side) or not inner.is_within(@small.side) { return false }
  match (@lines.has(ground), @lines.has(inner)) {
    // Any line beats flat areas.
    (false, false) => true
    // A strip of ground may be an outline on the board's edge, unless its color goes on inside.
    (true, _) => @is_outside(ground) and ground_ink == inner_ink
    // The inner line is a sliver of filling or a highlight, unless it's dark enough to be the
    // outline.
    (false, true) => @is_outside(ground) and not @is_darkest(inner_ink, [ground_ink, ink])
  }
}

// Whether the ink borders the ground under these two cells, and either cuts it in two or cuts it
// off from what the inner cell shows.
fn Draft.divides(self, ink: Ink, ground: Point, inner: Point) -> Bool {
  points = @scale.points_under(ground) + @scale.points_under(inner)
  (ground_ink, is_outside) = (@small.at(ground), @is_outside(ground))
  grounds = points.filter(point => {
    @large.at(point) == ground_ink or (is_outside and @cutout.at(point) == clear)
  })

  if not grounds.any(point => point.beside().any(it => @cutout.at(it) == ink)) { return false }
  apart = apart_from(grounds[0], points.filter(point => @cutout.at(point) != ink))
  if apart.is_empty() { return false }
  grounds.any(it => apart.has(it)) or @sources(inner).all(it => apart.has(it))
}

// The points that can't be reached from `start` by steps through the others.
fn apart_from(start: Point, take points: List<Point>) -> List<Point> {
  var waiting: List<Point> = [start]
  while waiting.pop() is some(from) {
    for place in reverse 0..points.size {
      if (points[place].x - from.x).abs() + (points[place].y - from.y).abs() <= 1 {
        waiting.push(points.swap_remove(place))
      }
    }
  }

  points
}

// A line belongs in the cell that it covers more of, or else in the one that's nearer the middle.
fn Draft.fit(self, ink: Ink, cell: Point) -> (Int, (Int, Int)) {
  (@area_of(ink, cell), corners.outermost_first(cell, @small.side))
}

fn Draft.area_of(self, ink: Ink, cell: Point) -> Int {
  covered = @scale.points_under(cell).filter(point => @cutout.at(point) == ink)
  covered.sum(point => @scale.shared_area(point, cell))
}

// The original's pixels that a cell shows.
fn Draft.sources(self, cell: Point) -> List<Point> {
  @scale.points_under(cell).filter(point => @large.at(point) == @small.at(cell))
}

// The cells beyond the board's edges are outside too.
fn Draft.is_outside(self, cell: Point) -> Bool {
  ink = @small.at(cell)
  ink == clear
    or (ink == @large.at(Point(0, 0)) and @sources(cell).any(point => @cutout.at(point) == clear))
}

fn Draft.is_silhouette(self, cell: Point) -> Bool { cell.beside().any(other => @is_outside(other)) }

fn Draft.is_darkest(self, ink: Ink, others: [Ink]) -> Bool {
  others.all(other => @palette.darkness(ink) > @palette.darkness(other))
}
