// Cuts a grid into rectangles of one color each, for exporting and for drawing.
import ./grid { Grid, Ink, Point, clear }

pub data Rect { x: Int, y: Int, width: Int, height: Int, ink: Ink }

pub spec fn covers(rect: Rect, point: Point) -> Bool {
  rect.x <= point.x < rect.x + rect.width and rect.y <= point.y < rect.y + rect.height
}

// A rectangle with a negative height covers no pixel, but in a path it would paint some.
pub spec fn has_area(rect: Rect) -> Bool { rect.width >= 1 and rect.height >= 1 }

// Each opaque pixel is under just one rectangle, which has its color. There's none over a
// transparent pixel, or beyond the edges.
pub spec fn is_exact_cover(rects: [Rect], grid: Grid) -> Bool {
  every point: Point {
    rects.count(rect => covers(rect, point)) == (if grid.at(point) == clear { 0 } else { 1 })
      and every rect in rects {
        if covers(rect, point) { rect.ink == grid.at(point) }
      }
  }
}

// Some shapes take fewer wide rectangles and others fewer tall ones, so this tries both.
pub fn cover(grid: Grid) -> List<Rect> {
  claim is_exact_cover(result, grid)
  claim result.all(rect => has_area(rect))

  wide = cut(grid, :wide)
  tall = cut(grid, :tall)
  if tall.size < wide.size { tall } else { wide }
}

spec fn comes_before(point: Point, x: Int, y: Int) -> Bool {
  point.y < y or (point.y == y and point.x < x)
}

spec fn fits(rect: Rect, grid: Grid) -> Bool {
  every point: Point {
    if covers(rect, point) { grid.at(point) == rect.ink }
  }
}

// Each opaque pixel is either still in `left`, or under just one of the rectangles.
spec fn is_shared_out(grid: Grid, rects: [Rect], left: Grid) -> Bool {
  every point: Point {
    is_taken = left.at(point) != grid.at(point)
    (if is_taken { left.at(point) == clear })
      and rects.count(rect => covers(rect, point)) == (if is_taken { 1 } else { 0 })
      and every rect in rects {
        if covers(rect, point) { rect.ink == grid.at(point) }
      }
  }
}

spec fn has_grown_from(rect: Rect, seed: Rect) -> Bool {
  (rect.x, rect.y, rect.ink) == (seed.x, seed.y, seed.ink)
    and rect.width >= seed.width
    and rect.height >= seed.height
}

type Grain = wide | tall

// Takes a rectangle from the first pixel that's left, and rubs it out, until none are left.
fn cut(grid: Grid, grain: Grain) -> List<Rect> {
  claim is_exact_cover(result, grid)
  claim result.all(rect => has_area(rect))

  var left = copy grid, rects = List<Rect>()
  for y in 0..grid.side {
    invariant is_shared_out(grid, rects, left)

    // Nothing is left in the rows above, so nothing at all is left at the end.
    invariant every point: Point {
      if point.y < y { left.at(point) == clear }
    }

    for x in 0..grid.side {
      invariant every point: Point {
        if comes_before(point, x, y) { left.at(point) == clear }
      }

      ink = left.at(Point(x, y))
      if ink == clear { continue }
      rect = grown(Rect { x, y, width: 1, height: 1, ink }, left, grain)
      rub_out(edit left, rect)
      rects.push(rect)
    }
  }

  rects
}

fn grown(seed: Rect, grid: Grid, grain: Grain) -> Rect {
  proved require fits(seed, grid)
  claim fits(result, grid) and has_grown_from(result, seed)

  match grain {
    :wide => deepened(widened(seed, grid), grid)
    :tall => widened(deepened(seed, grid), grid)
  }
}

fn widened(seed: Rect, grid: Grid) -> Rect {
  proved require fits(seed, grid)
  claim fits(result, grid) and has_grown_from(result, seed)

  var rect = seed
  while is_solid(Rect { ..rect, x: rect.x + rect.width, width: 1 }, grid) { rect.width += 1 }

  rect
}

fn deepened(seed: Rect, grid: Grid) -> Rect {
  proved require fits(seed, grid)
  claim fits(result, grid) and has_grown_from(result, seed)

  var rect = seed
  while is_solid(Rect { ..rect, y: rect.y + rect.height, height: 1 }, grid) { rect.height += 1 }

  rect
}

// Whether every pixel under the rectangle has its ink.
pub fn is_solid(rect: Rect, grid: Grid) -> Bool {
  claim if result { fits(rect, grid) }

  for y in rect.y..rect.y + rect.height {
    for x in rect.x..rect.x + rect.width {
      if grid.at(Point(x, y)) != rect.ink { return false }
    }
  }

  true
}

fn rub_out(edit grid: Grid, rect: Rect) {
  claim is_rubbed_out_before(rect.x, rect.y + rect.height, rect, old grid, grid)

  for y in rect.y..rect.y + rect.height {
    for x in rect.x..rect.x + rect.width { grid.set(Point(x, y), clear) }
  }
}

spec fn is_rubbed_out_before(x: Int, y: Int, rect: Rect, was: Grid, now: Grid) -> Bool {
  every point: Point {
    is_gone = covers(rect, point) and comes_before(point, x, y)
    now.at(point) == if is_gone { clear } else { was.at(point) }
  }
}
