// A line that has lost both of the cells that it runs between vanishes there, or lets its filling
// meet the ground. This part finds such gaps, and gives the line one of the two cells back.
//
// Each picture shows the original's pixels under two cells, with a bar between them. The ground is
// `g`, the lost line is `L`, a filling is `f` and a thin line is `t`. Dots show that an area goes
// on. gaps.tests tries the pictures of the two rules.
part of derive

// An ink that may be a line between two cells, though neither shows it. The first cell is the one
// that shows the ground.
data Gap { ink: Ink, ground: Point, inner: Point }

// Every gap is found before any is closed, so a mirrored icon stays mirrored.
fn Draft.close_gaps(edit self, may_close: pure fn(Draft, Gap) -> Bool) {
  claim @small.side == old @small.side and identical(@palette, old @palette)

  var found = List<(Point, Ink)>()
  for (cell, inks) in @contested {
    invariant every (_, ink) in found { @palette.offers(ink) }

    if @lost_line(cell, inks, may_close) is some(ink) { found.push((cell, ink)) }
  }

  for (cell, ink) in found {
    @small.set(cell, ink)
    @lines[cell] = @area_of(ink, cell)
  }
}

// The rule for a line of any color. It goes by whether each cell went to a flat area or to a thin
// line, which a narrow strip of ground counts as.
//
//     ..gL|Lf..    Any line beats two flat areas.
//       gL|Lg..    On the board's edge, a strip of ground is a margin if its color goes on inside.
//       gL|Lf..    Otherwise that strip may be an outline, so L gets no cell.
//    ..ggL|LLt     t is a highlight or a sliver of filling, unless it's darker than both g and L.
fn Draft.displaces_no_outline(self, gap: Gap) -> Bool {
  if not gap.ground.is_within(@small.side) or not gap.inner.is_within(@small.side) { return false }
  (ground_ink, inner_ink) = (@small.at(gap.ground), @small.at(gap.inner))
  match (@lines.has(gap.ground), @lines.has(gap.inner)) {
    (false, false) => true
    (true, _) => @is_outside(gap.ground) and ground_ink == inner_ink
    (false, true) => @is_outside(gap.ground) and not @is_darkest(inner_ink, [ground_ink, gap.ink])
  }
}

// The rule for a line that's darker than what both cells show, however they were won.
//
//    ..ggL|LLt     L beats t even where g is just a flat area, and not the outside.
//       gL|Lt      And it gets a cell beside a strip of ground that might be an outline.
fn Draft.is_darker_than_both(self, gap: Gap) -> Bool {
  @is_darkest(gap.ink, [@small.at(gap.ground), @small.at(gap.inner)])
}

// The darkest line that's missing between the cell and one beside it, and belongs in this one.
fn Draft.lost_line(self, cell: Point, inks: [Ink], may_close: pure fn(Draft, Gap) -> Bool) -> Ink? {
  claim if result is some(ink) { inks.has(ink) }

  var lost = List<Ink>()
  for other in cell.beside() {
    rivals = inks.filter(it => it != clear and it != @small.at(cell) and it != @small.at(other))
    for (ground, inner) in [(cell, other), (other, cell)] {
      if rivals.is_empty() or not @is_ground_for(ground, inner) { continue }
      lost += rivals.filter(ink => {
        gap = Gap { ink, ground, inner }
        may_close(self, gap) and @divides(gap) and @fit(ink, cell) >= @fit(ink, other)
      })
    }
  }

  lost.max_by(ink => (@palette.darkness(ink), ink))
}

// A shape is drawn on the outside, or on a flat area that goes on for another cell. But nothing
// that's inside a shape takes the place of its silhouette.
fn Draft.is_ground_for(self, ground: Point, inner: Point) -> Bool {
  if @is_outside(ground) { return true }
  beyond = ground.moved(ground.x - inner.x, ground.y - inner.y)
  @small.at(beyond) == @small.at(ground)
    and not @lines.has(beyond)
    and not [ground, inner].any(cell => @is_silhouette(cell))
}

fn Draft.is_silhouette(self, cell: Point) -> Bool { cell.beside().any(other => @is_outside(other)) }

// Whether the ink really is a line here. It has to border the ground under the two cells, and then
// either cut the ground in two, or cut it off from what the inner cell shows.
//
//     ggL|Lgg         ggL|Lff         ggL|Lgg
//     ggL|Lgg         ggL|Lff         ggL|Lgg
//     ggL|Lgg         ggL|Lff         ggg|ggg
//
//     cut in two      cut off         neither, since the ground goes round
fn Draft.divides(self, gap: Gap) -> Bool {
  points = @scale.points_under(gap.ground) + @scale.points_under(gap.inner)
  (ground_ink, is_outside) = (@small.at(gap.ground), @is_outside(gap.ground))
  grounds = points.filter(point => {
    @large.at(point) == ground_ink or (is_outside and @cutout.at(point) == clear)
  })

  if not grounds.any(point => point.beside().any(it => @cutout.at(it) == gap.ink)) { return false }
  apart = apart_from(grounds[0], points.filter(point => @cutout.at(point) != gap.ink))
  if apart.is_empty() { return false }
  grounds.any(it => apart.has(it)) or @sources(gap.inner).all(it => apart.has(it))
}

// The points that can't be reached from `start` by steps through the others.
fn apart_from(start: Point, take points: List<Point>) -> List<Point> {
  var waiting: List<Point> = [start]
  while waiting.pop() is some(from) {
    for place in reverse 0..points.size {
      if (points[place].x - from.x).abs() + (points[place].y - from.y).abs() <= 1 {
        waiting.push(points.swap_remove(place))
      }
    }
  }

  points
}

// A line belongs in the cell that it covers more of, or else in the one that's nearer the middle.
fn Draft.fit(self, ink: Ink, cell: Point) -> (Int, (Int, Int)) {
  (@area_of(ink, cell), corners.outermost_first(cell, @small.side))
}

fn Draft.area_of(self, ink: Ink, cell: Point) -> Int {
  covered = @scale.points_under(cell).filter(point => @cutout.at(point) == ink)
  covered.sum(point => @scale.shared_area(point, cell))
}
