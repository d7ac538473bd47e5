import test_tabs { BrowserTab, css, open_tab, wait }
import ./driving {
  accept_removal, ask_to_remove, black, blue, board, choose_size, count_of, drag, painted, slate,
  swatches,
}

with test_tabs

const green = "#4cb868"

fn open_on_laptop() -> BrowserTab {
  tab = open_tab("/")
  tab.resize(1280, 800)
  tab
}

fn start_from(tab: BrowserTab, choice: Str) {
  for label in ["New", choice] { tab.click(label) }
}

type Pace = at_once | slowly

// The second half goes to whatever is then under the pointer.
fn double_click(tab: BrowserTab, target: Str, pace: Pace) {
  if pace == :at_once { return tab.double_click(target) }
  tab.click(target)
  wait(300ms)
  tab.pointer_down()
  tab.pointer_up()
}

test "case 1: a double click on Remove changes just that color's pixels, as one step" {
  set_time_limit(120s)
  tab = open_on_laptop()
  colors = swatches(tab)
  others = colors.filter(it => it != slate and it != blue)
  pixels = others.map(it => painted(tab, it))
  tab.click(each("Brush", "Fill"))
  ask_to_remove(tab, slate)
  double_click(tab, accept_removal, each(Pace.all))
  expect count_of(tab, blue) == 59 and others.map(it => painted(tab, it)) == pixels
  tab.click("Undo")
  expect swatches(tab) == colors and tab.is_disabled("Undo")
}

test "case 1: nor does it make a retouch" {
  set_time_limit(120s)
  tab = open_on_laptop()
  choose_size(tab, 16)
  ask_to_remove(tab, slate)
  double_click(tab, accept_removal, each(Pace.all))
  expect swatches(tab).size == 11 and tab.is_visible("32 retouched")
}

test "case 1: a double click on Cancel leaves nothing to undo" {
  set_time_limit(120s)
  tab = open_on_laptop()
  ask_to_remove(tab, slate)
  double_click(tab, "Cancel", each(Pace.all))
  expect tab.count(css("dialog")) == 0 and tab.is_disabled("Undo")
}

test "case 2: a double click in the New menu leaves the example untouched" {
  set_time_limit(120s)
  tab = open_on_laptop()
  tab.click("New")
  double_click(tab, "Example: Mushroom", each(Pace.all))
  expect tab.value("Name") == "Mushroom" and painted(tab, black).starts_with("12,2 ")
  start_from(tab, "Blank, 32 × 32")
  expect tab.count(css("dialog")) == 0 and tab.count(css("#board .pixels path")) == 0
}

test "case 2: a double click on Remove this color removes just that one" {
  set_time_limit(120s)
  tab = open_on_laptop()
  start_from(tab, "Blank, 32 × 32")
  colors = swatches(tab)
  tab.click(green)
  double_click(tab, "Remove this color", each(Pace.all))
  expect swatches(tab) == colors.filter(it => it != green) and swatches(tab).size == 11
  tab.click("Undo")
  expect swatches(tab) == colors
}

test "case 3: quick clicks on the board and on Undo each count" {
  set_time_limit(120s)
  tab = open_on_laptop()
  start_from(tab, "Blank, 32 × 32")
  drag(tab, [(2, 2)])
  wait(100ms)
  drag(tab, [(5, 5)])
  expect painted(tab, black) == "2,2 5,5"
  double_click(tab, "Undo", each(Pace.all))
  expect tab.attribute(board, "viewBox") == "0 0 32 32" and painted(tab, black) == ""
}
