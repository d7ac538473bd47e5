import json
import test_tabs { BrowserTab, css, open_tab, role, wait }
import ./driving {
  Pointer, accept_import, accept_removal, ask_to_remove, black, blue, board, choose_png,
  choose_size, click_each, count_of, drag, green, lift, painted, point_at, put_down, slate,
  start_from, swatches,
}
import ./rules/icon { Icon, repaint }
import ./rules/pictures { flag }
import ./rules/png_file
import ./rules/sketches { speckles }

with test_tabs

fn open_on_laptop() -> BrowserTab {
  tab = open_tab("/")
  tab.resize(1280, 800)
  tab
}

type Pace = at_once | slowly

// The second half goes to whatever is then under the pointer.
fn double_click(tab: BrowserTab, target: Str, pace: Pace) {
  if pace == :at_once { return tab.double_click(target) }
  tab.click(target)
  wait(300ms)
  tab.pointer_down()
  tab.pointer_up()
}

test "a double click on Remove changes just that color's pixels, as one step" {
  set_time_limit(120s)
  tab = open_on_laptop()
  colors = swatches(tab)
  others = colors.filter(it => it != slate and it != blue)
  pixels = others.map(it => painted(tab, it))
  tab.click(each("Brush", "Fill"))
  ask_to_remove(tab, slate)
  double_click(tab, accept_removal, each(Pace.all))
  expect count_of(tab, blue) == 59 and others.map(it => painted(tab, it)) == pixels
  tab.click("Undo")
  expect swatches(tab) == colors and tab.is_disabled("Undo")
}

test "a double click on Remove makes no retouch on the open size" {
  set_time_limit(120s)
  tab = open_on_laptop()
  choose_size(tab, 16)
  ask_to_remove(tab, slate)
  double_click(tab, accept_removal, each(Pace.all))
  expect swatches(tab).size == 11 and tab.is_visible("32 retouched")
}

test "a double click on Cancel leaves nothing to undo" {
  set_time_limit(120s)
  tab = open_on_laptop()
  ask_to_remove(tab, slate)
  double_click(tab, "Cancel", each(Pace.all))
  expect tab.count(css("dialog")) == 0 and tab.is_disabled("Undo")
}

test "a double click in the New menu leaves the example untouched" {
  set_time_limit(120s)
  tab = open_on_laptop()
  tab.click("New")
  double_click(tab, "Example: Mushroom", each(Pace.all))
  expect tab.value("Name") == "Mushroom" and painted(tab, black).starts_with("12,2 ")
  start_from(tab, "Blank, 32 × 32")
  expect tab.count(css("dialog")) == 0 and tab.count(css("#board .pixels path")) == 0
}

test "a double click on Remove this color removes just that one" {
  set_time_limit(120s)
  tab = open_on_laptop()
  start_from(tab, "Blank, 32 × 32")
  colors = swatches(tab)
  tab.click(green)
  double_click(tab, "Remove this color", each(Pace.all))
  expect swatches(tab) == colors.filter(it => it != green) and swatches(tab).size == 11
  tab.click("Undo")
  expect swatches(tab) == colors
}

test "quick clicks on the board and on Undo each count" {
  set_time_limit(120s)
  tab = open_on_laptop()
  start_from(tab, "Blank, 32 × 32")
  drag(tab, [(2, 2)])
  wait(100ms)
  drag(tab, [(5, 5)])
  expect painted(tab, black) == "2,2 5,5"
  double_click(tab, "Undo", each(Pace.all))
  expect tab.attribute(board, "viewBox") == "0 0 32 32" and painted(tab, black) == ""
}

// Each kind of control that goes, or comes to mean something else, once it's pressed.
type Control =
  | new_menu
  | replace_question
  | removal_question
  | import_dialog
  | export_dialog
  | compare_dialog
  | help_dialog
  | backdrop
  | notice
  | unused_color
  | one_fix
  | group_fix

// Brings up such a control, and gives each target that a press could be on.
fn bring_up(tab: BrowserTab, control: Control) -> List<Text> {
  match control {
    :new_menu => {
      tab.click("New")
      ["Example: Potion", "Example: Mushroom"]
    }
    :replace_question => {
      drag(tab, [(0, 0)])
      start_from(tab, "Example: Potion")
      ["Replace", "Cancel"]
    }
    :removal_question => {
      ask_to_remove(tab, slate)
      [accept_removal, "Cancel", "Close"]
    }
    :import_dialog => {
      choose_png(tab, "flag.png", png_file.encode(flag()))
      [accept_import, "Cancel"]
    }
    :export_dialog | :compare_dialog | :help_dialog => {
      choose_size(tab, 16)
      tab.click(match control {
        :export_dialog => "Export"
        :compare_dialog => "Compare"
        else => "Help"
      })

      ["Close"]
    }
    :backdrop => {
      ask_to_remove(tab, slate)
      [css("dialog")]
    }
    :notice => {
      choose_png(tab, "broken.png", "not a picture")
      ["Dismiss"]
    }
    :unused_color => {
      start_from(tab, "Blank, 32 × 32")
      tab.click(green)
      ["Remove this color"]
    }
    :one_fix => ["Fix 20, 16"]
    :group_fix => {
      noise = Icon.blank("", 32).after(repaint(speckles(32, 1)))
      tab.store(:local, "icon", json.encode(noise))
      ["Fix these stray pixels", "Fix these doubled corners"]
    }
  }
}

fn press_at(tab: BrowserTab, pointer: Pointer, x: F64, y: F64) {
  put_down(tab, pointer, x, y)
  lift(tab, pointer)
}

test "whatever its first half was on, a double click's second half leaves the icon alone" {
  set_time_limit(300s)
  tab = open_tab("/")

  // On a tablet, the board is behind nearly every dialog.
  tab.resize(820, 1180)
  (control, pointer) = (each(Control.all), each(Pointer.all))
  target = each(bring_up(tab, control))
  tab.hover(target)
  place = tab.bounding_box(target)
  x = place.x + place.width / 2.0
  y = place.y + if control == :backdrop { -20.0 } else { place.height / 2.0 }
  before = tab.screen()
  press_at(tab, pointer, x, y)
  wait(300ms)
  saved = tab.stored(:local, "icon")
  expect tab.screen() != before
  press_at(tab, pointer, x + 2.0, y - 1.0)
  expect tab.stored(:local, "icon") == saved
}

test "a press on the uncovered board paints if it's a little later, or somewhere else" {
  set_time_limit(120s)
  tab = open_on_laptop()
  ask_to_remove(tab, slate)
  place = tab.bounding_box("Cancel")
  (pointer, (pause, away)) = (each(Pointer.all), each((600ms, 0.0), (100ms, 40.0)))
  press_at(tab, pointer, place.x + 20.0, place.y + 10.0)
  wait(pause)
  press_at(tab, pointer, place.x + 20.0, place.y + 10.0 + away)
  expect tab.is_enabled("Undo")
}

test "both halves of a double click on the board count" {
  set_time_limit(120s)
  tab = open_on_laptop()
  start_from(tab, "Blank, 32 × 32")
  drag(tab, [(9, 9)])
  click_each(tab, ["Mirror left and right", "Pick"])

  // The first half takes the color and hands back the brush, which the second paints with.
  point_at(tab, 9, 9)
  tab.double_click(board)
  expect painted(tab, black) == "9,9 22,9"
}

test "colors can still be removed one after another, by pointer or by key" {
  tab = open_on_laptop()
  start_from(tab, "Blank, 32 × 32")
  for color in [green, blue] { ask_to_remove(tab, color) }

  for _ in 0..2 { tab.press_in(role(:button, "Remove this color"), "enter") }

  expect swatches(tab).size == 8
}
