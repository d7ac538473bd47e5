// A tab that the browser has frozen, or has kept for the Back button, can miss another's saves.
import json
import test_tabs { BrowserTab, open_blank_tab }
import ./driving { board, choose_size }
import ./rules/grid { Point, Side }
import ./rules/icon { Dab, Icon }
import ./rules/palette { Rgb }

with test_tabs

const blank = Icon.blank("Untitled", 32)
const teal = Rgb { red: 0, green: 128, blue: 128 }

// A tab that shows one icon, while another is saved.
fn open_behind(shown: Icon, saved: Icon) -> BrowserTab {
  tab = open_blank_tab()
  tab.store(:local, "icon", json.encode(shown))
  tab.visit("/")
  tab.store(:local, "icon", json.encode(saved), is_heard: false)
  tab
}

fn saved_by(tab: BrowserTab) -> Icon {
  json.try_decode<Icon>(tab.stored(:local, "icon") else "") else panic("an icon is saved")
}

// The other tab has added a color, and has put a dot of it at 9, 9.
fn with_teal_dot(side: Side) -> Icon {
  var made = blank.after(some(:set_color(13, teal)))
  made.apply(:paint(side, [Dab { point: Point(9, 9), ink: 13 }]))
  made
}

test "a move carries along a pixel that this tab hadn't heard of" {
  tab = open_behind(blank, with_teal_dot(32))
  tab.click("Move")
  tab.focus(board)
  tab.key_down("space")
  tab.press("right")
  tab.key_up("space")
  expect saved_by(tab).large.at(Point(10, 9)) == 13
}

test "a fill goes round a retouch that this tab hadn't heard of" {
  tab = open_behind(blank, with_teal_dot(16))
  choose_size(tab, 16)
  tab.click("Fill")
  tab.press_in(board, "space")
  small = saved_by(tab).version(16)
  expect small.at(Point(9, 9)) == 13 and small.at(Point(0, 0)) == 1
}

test "a new color doesn't replace one that this tab hadn't heard of" {
  tab = open_behind(blank, with_teal_dot(16))
  tab.click("Add a color")
  colors = saved_by(tab).palette.colors
  expect colors[13] == teal and colors.size == 14
}

test "New asks before it replaces work that this tab hadn't heard of" {
  tab = open_behind(blank, with_teal_dot(32))
  tab.click("New")
  tab.click("Example: Potion")
  expect saved_by(tab) == with_teal_dot(32) and tab.is_visible("Replace this icon?")
}
