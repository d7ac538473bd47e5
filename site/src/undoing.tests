import test_tabs { BrowserTab }
import ./driving { black, board, choose_size, drag, open_blank, painted, start_from }

with test_tabs

// Presses a button until it's disabled, and counts the presses.
fn exhaust(tab: BrowserTab, button: Str) -> Int {
  var presses = 0
  while tab.is_enabled(button) {
    tab.click(button)
    presses += 1
  }

  presses
}

test "Undo goes back 300 steps and forgets the older ones, and Redo comes all the way back" {
  set_time_limit(480s)
  tab = open_blank()
  for step in 1..=302 {
    tab.type("Name", "{step}")
    tab.press("enter")
  }

  expect exhaust(tab, "Undo") == 300 and tab.value("Name") == "2"
  expect exhaust(tab, "Redo") == 300 and tab.value("Name") == "302"
}

test "a stroke that changes nothing isn't a step to undo" {
  tab = open_blank()
  drag(tab, [(1, 2)])
  drag(tab, [(1, 2)])
  tab.click("Undo")
  expect painted(tab, black) == ""
}

test "starting a new icon can be undone, even from a size that the old one lacks" {
  tab = open_blank()
  choose_size(tab, 12)
  tab.click("Undo")
  expect tab.attribute(board, "viewBox") == "0 0 48 48"
}

test "a reload clears what could be undone and redone" {
  tab = open_blank()
  for title in ["Potion", "Mushroom"] { start_from(tab, "Example: {title}") }

  tab.click("Undo")
  expect tab.is_enabled("Undo") and tab.is_enabled("Redo")
  tab.reload()
  expect tab.value("Name") == "Potion" and tab.is_disabled("Undo") and tab.is_disabled("Redo")
}
