import test_tabs { css, open_blank_tab, open_tab, role }
import ./driving { black, choose_size, drag, open_blank, painted, start_from }

with test_tabs

const file_field = css("input[accept='.json']")

test "the drawing, the retouches and the name outlast a reload" {
  tab = open_blank()
  tab.type("Name", "Dot")
  drag(tab, [(0, 0)])
  choose_size(tab, 16)
  drag(tab, [(5, 6)])
  tab.reload()
  expect painted(tab, black) == "0,0" and tab.value("Name") == "Dot"
  choose_size(tab, 16)
  expect painted(tab, black) == "0,0 5,6"
}

test "a name that's still being typed outlasts a reload" {
  tab = open_blank()
  tab.type("Name", "Fox")
  tab.reload()
  expect tab.value("Name") == "Fox"
}

test "what a field shows is kept, however the page is left" {
  (field, text) = each(("Name", "Fox"), ("Change this color", "#123456"))
  tab = open_blank()
  tab.type(field, text)
  way = each("reload", "close", "hide")
  if way == "reload" { tab.reload() } else if way == "close" { tab.close() } else { tab.hide() }
  expect open_tab("/").value(field) == text
}

test "work is only replaced after asking, and a saved file brings it back" {
  tab = open_blank()
  drag(tab, [(1, 1)])
  tab.click("Save as a file")
  saved = tab.downloads()[0]
  expect saved.name == "untitled.icon.json"

  drag(tab, [(2, 2)])
  tab.add_file(saved.name, "application/json", saved.body)
  tab.type(file_field, saved.name)
  tab.click("Cancel")
  expect painted(tab, black) == "1,1 2,2"
  tab.type(file_field, saved.name)
  tab.click("Replace")
  expect painted(tab, black) == "1,1"
}

test "a blank icon that only has a name is replaced without a question, and Undo brings it back" {
  tab = open_blank()
  tab.type("Name", "Fox")
  start_from(tab, "Example: Potion")
  expect tab.count(css("dialog")) == 0 and tab.value("Name") == "Potion"
  tab.click("Undo")
  expect tab.value("Name") == "Fox"
}

test "a file that isn't an icon is refused" {
  tab = open_tab("/")
  tab.add_file("notes.json", "application/json", `{"name": "Notes"}`.bytes)
  tab.type(file_field, "notes.json")
  expect tab.is_visible("notes.json isn't an icon saved by this page.")
  expect tab.value("Name") == "Rocket"
}

test "the page says so if what was saved can't be read" {
  tab = open_blank_tab()
  tab.store(:local, "icon", "[1, 2")
  tab.visit("/")
  expect tab.has_text(role(:alert), "couldn't be read") and tab.value("Name") == "Rocket"

  // The next save sets that text aside.
  tab.click("Add a color")
  expect tab.stored(:local, "icon.unread") == "[1, 2"
}

test "drawing goes on when the browser's storage is full" {
  tab = open_blank()
  tab.set_storage_full(true)
  drag(tab, [(1, 1)])
  drag(tab, [(2, 2)])
  expect painted(tab, black) == "1,1 2,2"
}
