import test_tabs { BrowserTab, css, open_blank_tab }
import ./driving {
  black, blue, choose_size, click_each, count_of, drag, open_blank, painted, pixels_of, red, white,
  yellow,
}
import ./rules/grid { Point }
import ./rules/icon { Icon }
import ./rules/sketches { inset_box }

with test_tabs

test "a box near the edge is still in the smaller sizes once the background is filled" {
  tab = open_blank()
  tab.click("Box")
  drag(tab, [(1, 1), (30, 30)])
  tab.click("Fill")
  tab.click(white)
  drag(tab, [(9, 9)])
  drag(tab, [(0, 0)])
  for (side, inside) in [(16, 196), (12, 100)] {
    choose_size(tab, side)
    expect pixels_of(tab, black) == inset_box(side, 0)
    expect count_of(tab, white) == inside
  }
}

// That icon as an earlier build saved it, with pixel 5,0 of the 16 retouched in red.
const saved_frame: Str = embed "rules/samples/frame.icon.json"

test "a saved icon keeps its retouch, and the rest of its rim is derived afresh" {
  tab = open_blank_tab()
  tab.store(:local, "icon", saved_frame)
  tab.visit("/")
  choose_size(tab, 16)
  expect tab.texts(css("[role=tab] small")) == ["original", "derived", "1 retouched", "derived"]
  expect painted(tab, red) == "5,0"
  expect pixels_of(tab, black) == inset_box(16, 0).filter(it => it != Point(5, 0))

  tab.click("Release")
  drag(tab, [(5, 0)])
  expect painted(tab, red) == "" and pixels_of(tab, black) == inset_box(16, 0)
}

fn fill_board(tab: BrowserTab, color: Str) {
  click_each(tab, ["Fill", color])
  drag(tab, [(0, 0)])
}

test "a triangle's outline keeps its filling from the background" {
  tab = open_blank()
  fill_board(tab, blue)
  click_each(tab, ["Line", black])
  for (from, to) in [((16, 8), (24, 23)), ((24, 23), (9, 23)), ((9, 23), (16, 8))] {
    drag(tab, [from, to])
  }

  click_each(tab, ["Fill", yellow])
  drag(tab, [(16, 18)])
  for side in [24, 16, 12] {
    choose_size(tab, side)
    (filling, ground) = (pixels_of(tab, yellow), pixels_of(tab, blue))
    expect filling.filter(point => point.beside().any(it => ground.has(it))) == []
    expect side == 12 or not filling.is_empty()
  }
}

test "on a background, a white box of Width 2 is a closed box at every size" {
  (original, from, to) = each((32, 5, 25), (64, 9, 53))
  tab = open_blank(side: original)
  fill_board(tab, blue)
  click_each(tab, ["Box", white, "Width 2"])
  drag(tab, [(from, from), (to, to)])
  for side in Icon.blank("", original).sides()[1..] {
    choose_size(tab, side)

    // Its four sides are straight and alike, so one row says where every white pixel belongs.
    whites = pixels_of(tab, white)
    margins = whites.filter(it => it.y == side / 2 and it.x < side / 2).map(it => it.x)
    expect 1 <= margins.size <= 2 and margins.all(it => 0 < it < side / 4)
    expect Set.of(whites) == Set.of(margins.flat_map(margin => inset_box(side, margin)))
    expect count_of(tab, blue) == side * side - whites.size
  }
}

test "a highlight leaves a bold outline whole" {
  tab = open_blank(side: 48)
  click_each(tab, ["Box", "Width 3"])
  drag(tab, [(9, 9), (38, 38)])
  click_each(tab, ["Fill", red])
  drag(tab, [(24, 24)])
  (tool, end) = each(("Box", (36, 36)), ("Line", (36, 11)))
  click_each(tab, [tool, white, "Width 1"])
  drag(tab, [(11, 11), end])
  for side in [32, 24, 16] {
    choose_size(tab, side)
    inside = pixels_of(tab, red) + pixels_of(tab, white)
    opaque = Set.of(inside + pixels_of(tab, black))
    expect inside.filter(point => not point.beside().all(it => opaque.has(it))) == []
    expect pixels_of(tab, red).has(Point(side / 2, side / 2))
  }
}

// This is one of README.md's limits.
test "a thin, lighter line around an outline can take its place" {
  tab = open_blank()
  tab.click("Box")
  drag(tab, [(5, 5), (26, 26)])
  tab.click(white)
  drag(tab, [(4, 4), (27, 27)])
  click_each(tab, ["Fill", red])
  drag(tab, [(16, 16)])
  choose_size(tab, 16)
  expect [white, red, black].map(color => count_of(tab, color)) == [44, 100, 0]
}
