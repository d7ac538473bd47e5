import ./shapes
import ./sketches { Axis, filled, is_mirrored, mirrored, mirrors, scribbles, sketch, speckles }

fn found_in(rows: Str) -> List<Flaw> { find(sketch(12, rows)) }

test "clean drawings have no flaws" {
  expect found_in(
    each(
      "",
      "1... .1.. ..1. ...1",
      "11.... ..11.. ....11",
      "1111 1..1 1..1 1111",
      "111 111 111",
      "..1.. ..1.. 11111 ..1.. ..1..",
      "111..... ...11... .....1.. ......1. ......1. .......1 .......1 .......1",
      "..111.. .1...1. 1.....1 1.....1 1.....1 .1...1. ..111..",
    )
  ) == []
}

test "a stray pixel is mended with the color around it" {
  expect found_in("... ..1") == [Flaw { kind: :stray, points: [Point(2, 1)], mend: clear }]
  expect found_in("22222 22222 22122 22222 22222")
    == [Flaw { kind: :stray, points: [Point(2, 2)], mend: 2 }]
}

test "two mirrored stray pixels get the same mend, though two colors tie around them" {
  strays = of_kind(:stray, sketch(6, "222 213 333 333 213 222"))
  expect strays.size == 2 and strays[0].mend == strays[1].mend
}

test "only one of a pair of doubled corners is marked, so mending leaves the line joined" {
  expect found_in("111.. ..111") == [Flaw { kind: :corner, points: [Point(2, 0)], mend: clear }]
}

test "a doubled corner on a colored ground is mended with that color" {
  found = found_in("2222222 2222222 2211222 2221122 2222222 2222222")
  expect found == [Flaw { kind: :corner, points: [Point(3, 2)], mend: 2 }]
}

test "a flaw at the edge of a filled icon is mended with the ground, and not with a hole" {
  rows = each("1222 2222 2222 2222", "1122 2122 2222 2222")
  expect find(sketch(4, rows)).map(flaw => flaw.mend) == [some(2)]
}

test "a doubled corner is marked if one mend would cure it and a later one bring it back" {
  tangle = "1114433134242444 4441113413224244 4334434144342244 4313331433324424 4344144434424442"
  drawn = sketch(16, ". . . {tangle}")
  expect of_kind(:corner, drawn).any(flaw => flaw.points == [Point(10, 6)])
}

test "a short step between long ones is marked, whichever way the line runs" {
  (rows, point) = each(
    ("111... ...1.. ....11", Point(3, 1)),
    ("....11 ...1.. 111...", Point(3, 1)),
    ("1.. 1.. 1.. .1. ..1 ..1", Point(1, 3)),
    ("111... 1111.. 111111 111111", Point(3, 1)),
  )

  expect found_in(rows) == [Flaw { kind: :step, points: [point], detail: "steps of 3, 1, 2" }]
}

test "a long step between short ones is marked along its length" {
  points: List<Point> = [Point(1, 1), Point(2, 1), Point(3, 1)]
  expect found_in("1.... .111. ....1") == [Flaw { kind: :step, points, detail: "steps of 1, 3, 1" }]
}

test "an uneven outline is marked once, and not again in the color that it encloses" {
  found = found_in("222.... 1112... 1111222 1111111 1111111")
  expect found == [Flaw { kind: :step, points: [Point(3, 1)], detail: "steps of 3, 1, 3" }]
}

test "neither a long straight edge nor a branch makes an uneven step" {
  expect found_in(
    each(
      "1.......... .111111111. ..........1",
      "..1....... ..1....... 1111...... ....111... .......11.",
    )
  ) == []
}

test "the stem of a fork isn't an uneven step" { expect found_in("1...1. .111.. ....1.") == [] }

// The rest of this file checks the marks on drawn inputs, against README.md's definitions.

fn drawings(seed: u32) -> List<Grid> { [speckles(8, seed), scribbles(16, seed)] }

fn of_kind(kind: Kind, drawn: Grid) -> List<Flaw> { find(drawn).filter(flaw => flaw.kind == kind) }

fn fixed(drawn: Grid, chosen: [Flaw]) -> Grid {
  var after = copy drawn
  :paint(_, dabs) = mending(chosen, drawn.side) else panic("a fix paints")
  for dab in dabs { after.set(dab.point, dab.ink) }

  after
}

fn touch(a: Point, b: Point) -> Bool { max((a.x - b.x).abs(), (a.y - b.y).abs()) == 1 }

test "the stray pixels are those with no neighbor of their color" (seed: u32) {
  for drawn in drawings(seed) {
    opaque = drawn.points().filter(point => drawn.at(point) != clear)
    lone = opaque.filter(
      point => not opaque.any(it => touch(it, point) and drawn.at(it) == drawn.at(point))
    )
    strays = of_kind(:stray, drawn)
    expect strays.flat_map(flaw => flaw.points) == lone
    for flaw in strays {
      inks = flaw.points[0].around().filter(it => it.is_within(drawn.side)).map(it => drawn.at(it))
      expect inks.all(ink => inks.count(it => it == ink) <= inks.count(it => it == flaw.mend))
    }
  }
}

test "no fix makes a hole in a filled icon" (seed: u32) {
  for drawn in drawings(seed).map(filled) { expect not fixed(drawn, find(drawn)).has(clear) }
}

test "fixing every mark of one kind leaves a mirrored icon mirrored" (seed: u32) {
  for axes in mirrors {
    for drawn in drawings(seed).map(it => mirrored(it, axes)) {
      for kind in [Kind.stray, Kind.corner] {
        expect is_mirrored(fixed(drawn, of_kind(kind, drawn)), axes)
      }
    }
  }
}

// Whether the pixel is the elbow of this L, turned any way, with an arm that ends after one pixel.
//
//     . . ?
//     . # #
//     ? # .
fn is_doubled(point: Point, drawn: Grid) -> Bool {
  // A corner of the board has no ground behind it.
  if [point.x, point.y].all(it => it == 0 or it == drawn.side - 1) { return false }
  own = drawn.at(point)
  own != clear and [(1, 1), (1, -1), (-1, 1), (-1, -1)].any(((right, down)) => {
    pattern = [(1, 0), (0, 1), (-1, -1), (0, -1), (-1, 0), (1, 1), (2, 0), (0, 2)].map(((x, y)) => {
      if drawn.at(point.moved(x * right, y * down)) == own { "#" } else { "." }
    })

    pattern.join("") is "##......" | "##....#." | "##.....#"
  })
}

test "only doubled corners are marked, and fixing those cures the ones that aren't" (seed: u32) {
  for drawn in drawings(seed) {
    marked = of_kind(:corner, drawn)
    expect marked.all(flaw => flaw.points.size == 1 and is_doubled(flaw.points[0], drawn))
    after = fixed(drawn, marked)
    expect drawn.points().filter(
      it => is_doubled(it, drawn) and after.at(it) == drawn.at(it) and is_doubled(it, after)
    ) == []
  }
}

// The pixels of one color that can be reached from this one, even diagonally.
fn line_through(start: Point, drawn: Grid) -> Set<Point> {
  var line = Set.of([start]), waiting: List<Point> = [start]
  while waiting.pop() is some(point) {
    for next in point.around() {
      if drawn.at(next) != drawn.at(start) or line.has(next) { continue }
      line.add(next)
      waiting.push(next)
    }
  }

  line
}

fn expect_still_joined(drawn: Grid, chosen: [Flaw]) {
  after = fixed(drawn, chosen)
  for corner in chosen.flat_map(flaw => flaw.points) {
    expect after.at(corner) != drawn.at(corner)
    was = line_through(corner, drawn)
    rest = drawn.points().filter(point => was.has(point) and after.at(point) == drawn.at(point))
    now = line_through(rest[0], after)
    expect rest.all(point => now.has(point))
  }
}

test "fixing every doubled corner, or any one, leaves each line joined" (seed: u32) {
  for drawn in drawings(seed) {
    marked = of_kind(:corner, drawn)
    expect_still_joined(drawn, marked)
    for flaw in marked { expect_still_joined(drawn, [flaw]) }
  }
}

// Some are too long to count as steps.
type Length = Int where 1 <= it <= 8
type Lengths = List<Length> where it.size <= 6

const stair_side = 48

data Turn { is_upright: Bool, is_backward: Bool, is_upside_down: Bool }

fn Turn.place(self, along: Int, level: Int) -> Point {
  x = if @is_backward { stair_side - 1 - along } else { along }
  y = if @is_upside_down { stair_side - 1 - level } else { level }
  if @is_upright { Point(y, x) } else { Point(x, y) }
}

test "a step is marked if it's shorter or longer than both its neighbors, up to six pixels" (
  lengths: Lengths,
  turn: Turn,
  is_solid: Bool,
) {
  var drawn = Grid.blank(stair_side), expected = Map<Point, Text>()
  for level, length in lengths {
    start = lengths[..level].sum(it => Int(it))
    for along in (if is_solid { 0 } else { start })..start + length {
      drawn.set(turn.place(along, level), 1)
    }

    (some(before), some(after)) = (lengths.get(level - 1), lengths.get(level + 1)) else continue
    is_odd = (length < before and length < after) or (length > before and length > after)
    if not is_odd or length > 6 { continue }
    (first, last) = if turn.is_backward { (after, before) } else { (before, after) }
    for along in start..start + length {
      expected[turn.place(along, level)] = "steps of {first}, {length}, {last}"
    }
  }

  var marked = Map<Point, Text>()
  for flaw in of_kind(:step, drawn) {
    for point in flaw.points { expect marked.put(point, flaw.detail) is none }
  }

  expect marked == expected
}

test "each uneven step of a closed outline is marked once, whatever is inside and around it" (
  lengths: Lengths,
  is_upright: Bool,
  is_on_color: Bool,
  is_filled: Bool,
) {
  // This draws the top left quarter, from the middle of its top, and mirrors it.
  (middle, turn) = (stair_side / 2, Turn { is_upright, is_backward: false, is_upside_down: false })
  steps = lengths.map(it => 1 + it % 4)
  var quarter = Grid.blank(stair_side), uneven = Grid.blank(stair_side)
  for level, length in steps {
    start = steps[..level].sum()
    for along in (if is_filled { 0 } else { start })..start + length {
      quarter.set(
        turn.place(middle - 1 - along, middle - steps.size + level),
        if along < start { 1 } else { 5 },
      )
    }

    (some(previous), some(after)) = (steps.get(level - 1), steps.get(level + 1)) else continue
    before = if level == 1 { 2 * previous } else { previous }
    if min(before, after) <= length <= max(before, after) { continue }
    for along in start..start + length {
      uneven.set(turn.place(middle - 1 - along, middle - steps.size + level), 1)
    }
  }

  (outline, expected) = (mirrored(quarter, Axis.all), mirrored(uneven, Axis.all))
  marked = of_kind(:step, if is_on_color { filled(outline) } else { outline })
  expect marked.flat_map(flaw => flaw.points).sorted_by(it => (it.y, it.x))
    == expected.points().filter(it => expected.at(it) != clear)
}

test "in any drawing, a marked step is a short, straight run along an edge of one color" (
  seed: u32,
) {
  for drawn in drawings(seed) {
    for flaw in of_kind(:step, drawn) {
      (first, last) = (flaw.points[0], flaw.points[flaw.points.size - 1])
      ink = drawn.at(first)
      expect flaw.points == shapes.line(first, last) and (first.x == last.x or first.y == last.y)
      expect flaw.points.size <= 6 and ink != clear and flaw.points.all(it => drawn.at(it) == ink)
      expect Point(0, 0)
        .beside()
        .any(out => flaw.points.all(it => drawn.at(it.moved(out.x, out.y)) != ink))
    }
  }
}
