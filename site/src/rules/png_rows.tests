// Ties go to the left neighbor, and then to the one above.
test paeth {
  10, 20, 10 => 20
  20, 10, 10 => 20
  10, 20, 15 => 15
  0, 30, 20  => 0
  30, 0, 20  => 0
}

const pair = Header { width: 2, height: 1, color_type: :gray, depth: 8, is_interlaced: false }
const one_color = Header { ..pair, color_type: :indexed, colors: [1, 2, 3] }

expect decode(pair, [1, 200, 100]).at(1, 0) == rgba(44, 44, 44, 255)
expect decode(pair, [5, 200, 100]) fails Refusal.unreadable
expect decode(pair, [0, 200]) fails Refusal.unreadable
expect decode(one_color, [0, 0, 0]).at(1, 0) == rgba(1, 2, 3, 255)
expect decode(one_color, [0, 0, 1]) fails Refusal.unreadable

test "a color is only transparent if all of its channels match" {
  header = Header { ..pair, color_type: :rgb, transparency: [0, 1, 0, 2, 0, 3] }
  picture = decode(header, [0, 1, 2, 3, 1, 2, 4])
  expect picture.at(0, 0) == rgba(1, 2, 3, 0) and picture.at(1, 0) == rgba(1, 2, 4, 255)
}
