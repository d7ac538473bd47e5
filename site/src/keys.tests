import test_tabs { css, open_tab }
import ./driving {
  ask_to_remove, black, board, choose_png, drag, open_blank, painted, point_at, slate,
}
import ./rules/pictures { flag }
import ./rules/png_file

with test_tabs

test "keys choose a size, a tool and a mirror, and undo and redo" {
  tab = open_blank()
  for key in ["3", "l", "shift+m"] { tab.press(key) }

  drag(tab, [(0, 0), (9, 9), (1, 0)])
  tab.press("ctrl+z")
  expect painted(tab, black) == ""
  tab.press("ctrl+shift+z")
  expect painted(tab, black) == "0,0 1,0 0,15 1,15"
}

test "Escape drops a stroke, even if the pointer goes on" {
  tab = open_blank()
  point_at(tab, 1, 1)
  tab.pointer_down()
  tab.press("escape")
  point_at(tab, 5, 1)
  tab.pointer_up()
  expect painted(tab, black) == ""
}

test "other shortcuts wait for a stroke to end" {
  tab = open_blank()
  point_at(tab, 1, 1)
  tab.pointer_down()
  tab.press("ctrl+z")
  tab.press("2")
  tab.pointer_up()
  expect painted(tab, black) == "1,1" and tab.attribute(board, "viewBox") == "0 0 32 32"
}

test "typing a name runs no shortcuts" {
  tab = open_tab("/")
  tab.type("Name", "fox 2")
  expect tab.attribute("Brush", "aria-pressed") == "true" and tab.count(css("dialog")) == 0
}

test "no shortcut replaces an open dialog" {
  tab = open_tab("/")
  title = each("Remove {slate}", "Import a picture")
  if title == "Import a picture" {
    choose_png(tab, "a.png", png_file.encode(flag()))
  } else {
    ask_to_remove(tab, slate)
  }

  for key in ["x", "?"] { tab.press(key) }

  expect tab.texts(css("dialog h2")) == [title]
}

test "the help lists this icon's sizes" {
  tab = open_blank()
  tab.press("?")
  expect tab.is_visible("Open 12 px")
}
