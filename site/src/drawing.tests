import test_tabs { BrowserTab, css }
import ./driving {
  black, board, chosen_color, chosen_tool, count_of, drag, open_blank, painted, point_at, red,
}

with test_tabs

test "a quick drag leaves no gaps, and is undone and redone as one step" {
  tab = open_blank()
  drag(tab, [(1, 2), (4, 2)])
  drag(tab, [(31, 31)])
  expect painted(tab, black) == "1,2 2,2 3,2 4,2 31,31"
  tab.click("Undo")
  tab.click("Undo")
  expect painted(tab, black) == ""
  tab.click("Redo")
  expect painted(tab, black) == "1,2 2,2 3,2 4,2"
}

test "the mirror brush paints each reflection" {
  tab = open_blank()
  tab.click("Mirror left and right")
  drag(tab, [(1, 2)])
  expect painted(tab, black) == "1,2 30,2"
  tab.click("Mirror top and bottom")
  tab.click(red)
  drag(tab, [(5, 0)])
  expect painted(tab, red) == "5,0 26,0 5,31 26,31"
}

test "a box is filled, and then partly erased with a wide eraser" {
  tab = open_blank()
  tab.click("Box")
  drag(tab, [(0, 0), (9, 9), (4, 2)])
  tab.click("Fill")
  tab.click(red)
  drag(tab, [(1, 1)])
  expect painted(tab, red) == "1,1 2,1 3,1"
  tab.click("Eraser")
  tab.click("Width 3")
  drag(tab, [(1, 1)])
  expect painted(tab, red) == "3,1" and painted(tab, black) == "3,0 4,0 4,1 3,2 4,2"
}

test "the picker takes a color and hands back the brush, without painting" {
  tab = open_blank()
  drag(tab, [(1, 1)])
  tab.click(red)
  tab.click("Pick")
  drag(tab, [(1, 1), (3, 1)])
  drag(tab, [(7, 7)])
  expect painted(tab, black) == "1,1 7,7"
}

// The board has a black dot at 1,1, and she has chosen red.
fn open_with_picker() -> BrowserTab {
  tab = open_blank()
  drag(tab, [(1, 1)])
  tab.click(red)
  tab.click("Pick")
  tab
}

test "Pick takes the color that was pressed when she lets go, unless Escape drops it" {
  (is_dropped, color, tool) = each((false, black, "Brush"), (true, red, "Pick"))
  tab = open_with_picker()
  point_at(tab, 1, 1)
  tab.pointer_down()
  point_at(tab, 5, 5)
  expect chosen_color(tab) == red and chosen_tool(tab) == "Pick"
  if is_dropped { tab.press("escape") }
  tab.pointer_up()
  expect chosen_color(tab) == color and chosen_tool(tab) == tool
}

test "Pick takes Transparent from an empty pixel" {
  tab = open_with_picker()
  drag(tab, [(5, 5)])
  expect chosen_color(tab) == "Transparent" and chosen_tool(tab) == "Brush"
}

test "the right button erases, and Alt picks a color" {
  tab = open_blank()
  drag(tab, [(1, 1), (2, 1)])
  point_at(tab, 1, 1)
  tab.right_click(board)
  tab.click(red)
  tab.key_down("alt")
  drag(tab, [(2, 1)])
  tab.key_up("alt")
  drag(tab, [(8, 8)])
  expect painted(tab, black) == "2,1 8,8"
}

test "the right button erases a retouch, and doesn't release it, while Release is chosen" {
  tab = open_blank()
  tab.press("3")
  drag(tab, [(1, 1)])
  tab.click("Release")
  point_at(tab, 1, 1)
  tab.right_click(board)
  expect painted(tab, black) == "" and tab.texts(css("[role=tab] small"))[2] == "1 retouched"
}

test "with Fill chosen, the right button erases a whole area, and she keeps her tool and color" {
  tab = open_blank()
  tab.click("Box")
  drag(tab, [(2, 2), (6, 6)])
  tab.click("Fill")
  tab.click(red)
  drag(tab, [(4, 4)])
  expect count_of(tab, black) == 16
  point_at(tab, 2, 2)
  tab.right_click(board)
  expect painted(tab, black) == "" and painted(tab, red) == "3,3 4,3 5,3 3,4 4,4 5,4 3,5 4,5 5,5"
  expect chosen_tool(tab) == "Fill" and chosen_color(tab) == red
}

test "the narrowest brush drops the elbows of a tight turn" {
  tab = open_blank()
  drag(tab, [(2, 2), (3, 2), (3, 3), (2, 3), (2, 2)])
  expect painted(tab, black) == "2,2 3,3"
}

test "the smaller sizes follow a stroke while it's being drawn" {
  tab = open_blank()
  point_at(tab, 4, 6)
  tab.pointer_down()
  point_at(tab, 9, 6)
  expect painted(tab, black, picture: ".night [data-side='16']") == "2,3 3,3 4,3"
}

test "a stroke may leave the board and come back" {
  tab = open_blank()
  drag(tab, [(1, 1), (-3, 1), (-3, 5), (1, 5)])
  expect painted(tab, black) == "0,1 1,1 0,5 1,5"
}

test "an interrupted touch leaves nothing behind" {
  tab = open_blank()
  tab.finger_down(board, 1.5, 1.5)
  expect painted(tab, black) == "1,1"
  tab.cancel_touch()
  expect painted(tab, black) == ""
}

test "leaving the window drops a stroke" {
  tab = open_blank()
  point_at(tab, 1, 1)
  tab.pointer_down()
  expect painted(tab, black) == "1,1"
  tab.hide()
  tab.show()
  tab.pointer_up()
  expect painted(tab, black) == ""
}

test "a second finger neither steers nor ends the first one's stroke" {
  tab = open_blank()
  tab.finger_down(board, 1.5, 1.5)
  tab.finger_down(board, 20.5, 20.5, finger: 2)
  tab.finger_move(board, 25.5, 20.5, finger: 2)
  tab.finger_up(finger: 2)
  tab.finger_move(board, 3.5, 1.5)
  tab.finger_up()
  expect painted(tab, black) == "1,1 2,1 3,1"
}

test "the arrow keys and Space draw" {
  tab = open_blank()
  tab.press_in(board, "up")
  tab.key_down("space")
  tab.press("right")
  tab.key_up("space")
  tab.press("right")
  expect painted(tab, black) == "16,15 17,15"
  expect tab.texts(css(".position")) == ["18, 15"]
}

test "a keyboard stroke goes on from where it was, if the mouse leaves the board" {
  tab = open_blank()
  point_at(tab, 2, 2)
  tab.press_in(board, "right")
  tab.key_down("space")
  tab.hover("Export")
  tab.press("right")
  tab.key_up("space")
  expect painted(tab, black) == "3,2 4,2"
}

type Meddling = hover | leave | click | touch | interrupted_touch

fn meddle(tab: BrowserTab, meddling: Meddling) {
  point_at(tab, 25, 3)
  match meddling {
    :hover => point_at(tab, 28, 5)
    :leave => tab.hover("Export")
    :click => drag(tab, [(28, 5)])
    :touch | :interrupted_touch => {
      tab.finger_down(board, 28.5, 5.5)
      if meddling == :touch { tab.finger_up() } else { tab.cancel_touch() }
    }
  }
}

test "nothing that a pointer does moves a keyboard stroke or its cursor" {
  set_time_limit(120s)
  tab = open_blank()
  for key in ["up", "up", "left"] { tab.press_in(board, key) }

  tab.key_down("space")
  tab.press("left")
  meddle(tab, each(Meddling.all))
  expect tab.texts(css(".position")) == ["14, 14"]
  tab.press("left")
  tab.key_up("space")
  expect painted(tab, black) == "13,14 14,14 15,14"
}

test "an oval is drawn, and then moved" {
  tab = open_blank()
  tab.click("Oval")
  drag(tab, [(0, 0), (2, 2)])
  expect painted(tab, black) == "1,0 0,1 2,1 1,2"
  tab.click("Move")
  drag(tab, [(9, 9), (0, 0), (12, 10)])
  expect painted(tab, black) == "4,1 3,2 5,2 4,3"
}

test "the mirror's axis and the cursor show where the paint will go" {
  tab = open_blank()
  tab.click("Mirror left and right")
  point_at(tab, 1, 2)
  expect tab.attribute(css(".axis"), "d") == "M16 0v32"
  expect tab.attribute(css(".cursor.halo"), "d") == "M1 2h1v1h-1zM30 2h1v1h-1z"
}
