import test_tabs { css, open_blank_tab }
import ./driving { black, choose_size, drag, open_blank, painted, red, white }
import ./rules/grid { Point }
import ./rules/shapes

with test_tabs

// A size's outermost rows and columns, as `painted` lists them.
fn rim(side: Int) -> List<Text> {
  shapes.box(Point(0, 0), Point(side - 1, side - 1)).map(point => "{point.x},{point.y}")
}

test "a box near the edge is still in the smaller sizes once the background is filled" {
  tab = open_blank()
  tab.click("Box")
  drag(tab, [(1, 1), (30, 30)])
  tab.click("Fill")
  tab.click(white)
  drag(tab, [(9, 9)])
  drag(tab, [(0, 0)])
  for (side, inside) in [(16, 196), (12, 100)] {
    choose_size(tab, side)
    expect painted(tab, black) == rim(side).join(" ")
    expect painted(tab, white).words().list().size == inside
  }
}

// That icon as an earlier build saved it, with pixel 5,0 of the 16 retouched in red.
const saved_frame: Str = embed "rules/samples/frame.icon.json"

test "a saved icon keeps its retouch, and the rest of its rim is derived afresh" {
  tab = open_blank_tab()
  tab.store(:local, "icon", saved_frame)
  tab.visit("/")
  choose_size(tab, 16)
  expect tab.texts(css("[role=tab] small")) == ["original", "derived", "1 retouched", "derived"]
  expect painted(tab, red) == "5,0"
  expect painted(tab, black) == rim(16).filter(it => it != "5,0").join(" ")

  tab.click("Release")
  drag(tab, [(5, 0)])
  expect painted(tab, red) == "" and painted(tab, black) == rim(16).join(" ")
}
