import ../sketches { sketch }

// A row of the small icon after the vote, and after each of the two rules for gaps.
fn stages(large: Grid, side: Side) -> List<Text> {
  require large.points().all(point => starter.offers(large.at(point)))

  var draft = Draft(large, side, starter)
  draft.vote()
  voted = draft.small.drawing()[1]
  draft.close_gaps(Draft.displaces_no_outline)
  closed = draft.small.drawing()[1]
  draft.close_gaps(Draft.is_darker_than_both)
  [voted, closed, draft.small.drawing()[1]]
}

// Those of a mirrored icon of upright bands. Each row is given as its left half.
fn stages_of_bands(half: Str, cell_width: Int) -> Text {
  side = 2 * half.size
  large = sketch(side, "{half}{half.bytes.reversed().utf8_lossy()} ".repeat(side))
  stages(large, side / cell_width).map(row => row.first_bytes(row.size / 2)).join(" ")
}

// These are the pictures in gaps.stet. Ink 1 is the darkest, and 2 is the lightest.
test stages_of_bands {
  "9992255555", 2               => "99555 99255 99255"
  "92299999", 2                 => "9999 9299 9299"
  "92255555", 2                 => "9555 9555 9555"
  "999992223555555", 3          => "99355 99255 99255"
  "999992221555555", 3          => "99155 99155 99155"
  "555555777777771112333333", 3 => "55777233 55777233 55777133"
  "91123333", 2                 => "9233 9233 9133"
}
