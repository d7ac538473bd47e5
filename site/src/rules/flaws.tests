import ./sketches { sketch }

fn found_in(rows: Str) -> List<Flaw> { find(sketch(12, rows)) }

test "clean drawings have no flaws" {
  expect found_in(
    each(
      "",
      "1... .1.. ..1. ...1",
      "11.... ..11.. ....11",
      "1111 1..1 1..1 1111",
      "111 111 111",
      "..1.. ..1.. 11111 ..1.. ..1..",
      "111..... ...11... .....1.. ......1. ......1. .......1 .......1 .......1",
      "..111.. .1...1. 1.....1 1.....1 1.....1 .1...1. ..111..",
    )
  ) == []
}

test "a stray pixel is mended with the color around it" {
  expect found_in("... ..1") == [Flaw { kind: :stray, points: [Point(2, 1)], mend: clear }]
  expect found_in("22222 22222 22122 22222 22222")
    == [Flaw { kind: :stray, points: [Point(2, 2)], mend: 2 }]
}

test "only one of a pair of doubled corners is marked, so mending leaves the line joined" {
  expect found_in("111.. ..111") == [Flaw { kind: :corner, points: [Point(2, 0)], mend: clear }]
}

test "a doubled corner on a colored ground is mended with that color" {
  found = found_in("2222222 2222222 2211222 2221122 2222222 2222222")
  expect found == [Flaw { kind: :corner, points: [Point(3, 2)], mend: 2 }]
}

test "a short step between long ones is marked, whichever way the line runs" {
  (rows, point) = each(
    ("111... ...1.. ....11", Point(3, 1)),
    ("....11 ...1.. 111...", Point(3, 1)),
    ("1.. 1.. 1.. .1. ..1 ..1", Point(1, 3)),
    ("111... 1111.. 111111 111111", Point(3, 1)),
  )

  expect found_in(rows) == [Flaw { kind: :step, points: [point], detail: "steps of 3, 1, 2" }]
}

test "a long step between short ones is marked along its length" {
  points: List<Point> = [Point(1, 1), Point(2, 1), Point(3, 1)]
  expect found_in("1.... .111. ....1") == [Flaw { kind: :step, points, detail: "steps of 1, 3, 1" }]
}

test "an uneven outline is marked once, and not again in the color that it encloses" {
  found = found_in("222.... 1112... 1111222 1111111 1111111")
  expect found == [Flaw { kind: :step, points: [Point(3, 1)], detail: "steps of 3, 1, 3" }]
}

test "neither a long straight edge nor a branch makes an uneven step" {
  expect found_in(
    each(
      "1.......... .111111111. ..........1",
      "..1....... ..1....... 1111...... ....111... .......11.",
    )
  ) == []
}

test "the stem of a fork isn't an uneven step" { expect found_in("1...1. .111.. ....1.") == [] }
