import test_tabs { BrowserTab }
import ./driving { open_blank, start_from }

with test_tabs

// Presses a button until it's disabled, and counts the presses.
fn exhaust(tab: BrowserTab, button: Str) -> Int {
  var presses = 0
  while tab.is_enabled(button) {
    tab.click(button)
    presses += 1
  }

  presses
}

test "Undo goes back 300 steps and forgets the older ones, and Redo comes all the way back" {
  set_time_limit(480s)
  tab = open_blank()
  for step in 1..=302 {
    tab.type("Name", "{step}")
    tab.press("enter")
  }

  expect exhaust(tab, "Undo") == 300 and tab.value("Name") == "2"
  expect exhaust(tab, "Redo") == 300 and tab.value("Name") == "302"
}

test "a reload clears what could be undone and redone" {
  tab = open_blank()
  for title in ["Potion", "Mushroom"] { start_from(tab, "Example: {title}") }

  tab.click("Undo")
  expect tab.is_enabled("Undo") and tab.is_enabled("Redo")
  tab.reload()
  expect tab.value("Name") == "Potion" and tab.is_disabled("Undo") and tab.is_disabled("Redo")
}
