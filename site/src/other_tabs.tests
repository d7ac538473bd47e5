// A step keeps another tab's work. A tab that the browser has frozen, or has kept for the Back
// button, can miss another's saves, so many of these tests save an icon without its hearing.
import json
import random
import test_tabs { BrowserTab, css, open_blank_tab, open_tab, wait }
import ./driving {
  accept_import, accept_removal, ask_to_remove, black, blue, board, choose_png, choose_replacement,
  choose_size, click_each, count_of, drag, open_blank, painted, pixels_of, point_at, purple, red,
  slate, start_from, swatches,
}
import ./rules/grid { Point, Side }
import ./rules/icon { Change, Dab, Icon }
import ./rules/palette { Rgb }
import ./rules/pictures { solid }
import ./rules/png_file
import ./rules/samples { Sample }
import ./rules/sketches { dot }
import ./rules/stroke { Tool }
import ./views/tool_labels { label_of }

with test_tabs

const blank = Icon.blank("Untitled", 32)
const teal = Rgb { red: 0, green: 128, blue: 128 }

// A tab that shows one icon, while another is saved.
fn open_behind(shown: Icon, saved: Icon) -> BrowserTab {
  tab = open_blank_tab()
  tab.store(:local, "icon", json.encode(shown))
  tab.visit("/")
  tab.store(:local, "icon", json.encode(saved), is_heard: false)
  tab
}

fn saved_by(tab: BrowserTab) -> Icon {
  json.try_decode<Icon>(tab.stored(:local, "icon") else "") else panic("an icon is saved")
}

// The other tab has added a color, and has put a dot of it at 9, 9.
fn with_teal_dot(side: Side) -> Icon {
  var made = blank.after(some(:set_color(13, teal)))
  made.apply(dot(side, 9, 9, 13))
  made
}

// Drawing and undoing.

test "two tabs that draw at once keep both strokes, and neither can undo the other's" {
  first = open_blank()
  second = open_tab("/")
  point_at(first, 1, 1)
  first.pointer_down()
  drag(second, [(2, 2)])
  first.pointer_up()
  expect painted(first, black) == "1,1 2,2" and painted(second, black) == "1,1 2,2"
  expect second.is_disabled("Undo")
  first.click("Undo")
  expect painted(first, black) == "2,2" and first.is_disabled("Undo")
}

test "a move carries along a pixel that this tab hadn't heard of" {
  tab = open_behind(blank, with_teal_dot(32))
  tab.click("Move")
  tab.focus(board)
  tab.key_down("space")
  tab.press("right")
  tab.key_up("space")
  expect saved_by(tab).large.at(Point(10, 9)) == 13
}

test "a fill goes round a retouch that this tab hadn't heard of" {
  tab = open_behind(blank, with_teal_dot(16))
  choose_size(tab, 16)
  tab.click("Fill")
  tab.press_in(board, "space")
  small = saved_by(tab).version(16)
  expect small.at(Point(9, 9)) == 13 and small.at(Point(0, 0)) == 1
}

test "a tab that hasn't heard of another's retouch doesn't erase it" {
  set_time_limit(120s)
  tab = open_blank()
  elsewhere = open_tab("/", browser: "elsewhere")
  elsewhere.store(:local, "icon", tab.stored(:local, "icon"))
  choose_size(elsewhere, 16)
  drag(elsewhere, [(5, 6)])

  drag(tab, [(0, 0)])
  tab.click("Undo")
  tab.store(:local, "icon", elsewhere.stored(:local, "icon"), is_heard: false)
  step = each("draw", "Undo", "Redo")
  if step == "draw" { drag(tab, [(2, 2)]) } else { tab.click(step) }

  tab.reload()
  choose_size(tab, 16)
  expect painted(tab, black) == if step == "draw" { "1,1 5,6" } else { "5,6" }
}

test "Release all leaves a retouch that this tab hadn't shown" {
  shown = blank.after(some(dot(16, 1, 1, 1)))
  tab = open_behind(shown, shown.after(some(dot(16, 9, 9, 1))))
  choose_size(tab, 16)
  tab.click("Release all")
  expect saved_by(tab).retouched(16) == [Point(9, 9)]
}

test "a move of the original is dropped if another tab makes that size a smaller one" {
  first = open_tab("/")
  choose_size(first, 32)
  drag(first, [(1, 1)])
  second = open_blank()
  second.click("Replace")

  first.click("Move")
  point_at(first, 5, 5)
  first.pointer_down()
  point_at(first, 9, 5)
  second.click("Undo")
  first.pointer_up()
  expect first.texts(css("[role=tab] small"))[..2] == ["original", "1 retouched"]
  expect pixels_of(first, black).has(Point(1, 1))
}

test "paint that's meant for an original isn't put on a larger icon that has replaced it unheard" {
  tab = open_tab("/")
  tab.type("Name", "Larger")
  tab.press("enter")
  larger = tab.stored(:local, "icon")
  start_from(tab, "Blank, 32 × 32")
  click_each(tab, ["Replace", "Fill"])
  tab.store(:local, "icon", larger, is_heard: false)
  tab.press_in(board, "space")
  expect tab.stored(:local, "icon") == larger and tab.value("Name") == "Larger"
}

// Colors, the name and New.

test "a new color doesn't replace one that this tab hadn't heard of" {
  tab = open_behind(blank, with_teal_dot(16))
  tab.click("Add a color")
  colors = saved_by(tab).palette.colors
  expect colors[13] == teal and colors.size == 14
}

test "a color that another tab removes while it's being changed is gone" {
  first = open_blank()
  second = open_tab("/")
  first.click(red)
  first.type("Change this color", "#123456")
  expect first.count(css("[aria-label='#123456']")) == 1
  second.click(css(".swatches > :nth-child(6)"))
  second.click("Remove this color")
  expect first.count(css("[aria-label='#123456']")) == 0
}

test "leaving the page saves no name that wasn't being typed" {
  tab = open_tab("/")
  tab.type("Name", "Fox")
  tab.press("enter")
  fox = tab.stored(:local, "icon")
  tab.click("Undo")
  if each(false, true) {
    tab.type("Name", "Rocket")
    tab.click("Brush")
  }

  tab.store(:local, "icon", fox, is_heard: false)
  tab.reload()
  expect tab.value("Name") == "Fox"
}

test "New asks before it replaces work that this tab hadn't heard of" {
  tab = open_behind(blank, with_teal_dot(32))
  start_from(tab, "Example: Potion")
  expect saved_by(tab) == with_teal_dot(32) and tab.is_visible("Replace this icon?")
}

// Importing.

fn aim_red_square_at_original(tab: BrowserTab) {
  choose_png(tab, "red.png", png_file.encode(solid(32, 32, 0xff0000ff)))
  tab.click("Original")
}

test "an import keeps a color and a retouch that were saved while its dialog was open" {
  tab = open_behind(blank, blank)
  aim_red_square_at_original(tab)
  tab.store(:local, "icon", json.encode(with_teal_dot(16)), is_heard: each(false, true))
  tab.click(accept_import)
  saved = saved_by(tab)
  expect saved.palette.colors[13] == teal and saved.retouches == with_teal_dot(16).retouches
  expect saved.palette.colors[14].hex() == "#ff0000" and saved.large.at(Point(0, 0)) == 14
}

test "an import as a new icon asks before it replaces work that this tab hadn't heard of" {
  tab = open_behind(blank, with_teal_dot(32))
  choose_png(tab, "red.png", png_file.encode(solid(1, 1, 0xff0000ff)))
  tab.click(accept_import)
  expect saved_by(tab) == with_teal_dot(32) and tab.is_visible("Replace this icon?")
}

test "an import that's meant for the original doesn't retouch a larger icon that has replaced it" {
  tab = open_behind(blank, blank)
  aim_red_square_at_original(tab)
  is_heard = each(false, true)
  tab.store(:local, "icon", json.encode(Sample.rocket.icon()), is_heard: is_heard)
  if not is_heard {
    tab.click(accept_import)
    expect tab.is_visible("Another tab has replaced the icon, so choose again.")
  }

  expect saved_by(tab) == Sample.rocket.icon()
  expect tab.texts(css("dialog [aria-pressed=true]")) == ["32 × 32"]
}

// Removing a color. The rocket's slate has ink 4, and the blue that's nearest to it has 9.

fn rocket_after(changes: [Change]) -> Icon {
  var made = Sample.rocket.icon()
  for change in changes { made.apply(change) }

  made
}

test "a removal keeps what was saved while its question was open" {
  tab = open_behind(Sample.rocket.icon(), Sample.rocket.icon())
  ask_to_remove(tab, slate)
  newer =
    rocket_after([:set_color(9, teal), :set_color(13, teal), dot(48, 0, 0, 4), dot(24, 0, 0, 13)])
  is_heard = each(false, true)
  tab.store(:local, "icon", json.encode(newer), is_heard: is_heard)
  if is_heard {
    expect tab.is_visible("The original has 31 pixels of this color.")
  }

  tab.click(accept_removal)
  saved = saved_by(tab)
  expect saved.large.count(9) == 60 and saved.retouches == newer.retouches
  expect saved.palette.colors == newer.palette.colors.filter((ink, _) => ink != 4)
  tab.click("Undo")
  expect saved_by(tab) == newer
}

test "a removal changes nothing, and says why, if another tab has got in its way" {
  (newer, reason): (Icon, Str) = each(
    (rocket_after([:remove_swatch(4, 1)]), "removed or replaced #7d86a8"),
    (rocket_after([:remove_swatch(9, 1)]), "removed or replaced #3577d9"),
    (rocket_after([:remove_swatch(4, 1), :set_color(4, teal)]), "removed or replaced #7d86a8"),
    (rocket_after([:remove_swatch(9, 1), :set_color(9, teal)]), "removed or replaced #3577d9"),
    (rocket_after([dot(24, 0, 0, 4)]), "used that color in a retouch"),
    (Sample.potion.icon(), "replaced the icon"),
  )
  tab = open_behind(Sample.rocket.icon(), Sample.rocket.icon())
  ask_to_remove(tab, slate)
  is_heard = each(false, true)
  tab.store(:local, "icon", json.encode(newer), is_heard: is_heard)
  if not is_heard { tab.click(accept_removal) }
  wait(1m)
  expect tab.is_visible("Another tab has {reason}, so nothing was changed.")
  expect saved_by(tab) == newer and tab.count(css("dialog")) == 0 and tab.is_disabled("Undo")
}

test "a color isn't removed for Transparent if another tab has made it the last one" {
  var newer = blank.after(some(dot(32, 0, 0, 4)))
  tab = open_behind(newer, newer)
  ask_to_remove(tab, slate)
  choose_replacement(tab, "Transparent")
  for ink in blank.palette.colors.keys() { newer.apply(:remove_unused_swatch(ink)) }

  tab.store(:local, "icon", json.encode(newer), is_heard: false)
  tab.click(accept_removal)
  expect tab.is_visible("Another tab has removed every other color, so nothing was changed.")
  expect saved_by(tab) == newer
}

test "a color that looked unused is asked about, if another tab has drawn with it" {
  tab = open_behind(blank, blank.after(some(dot(32, 0, 0, 4))))
  ask_to_remove(tab, slate)
  expect tab.is_visible("The original has 1 pixel of this color.")
}

test "of two tabs that each remove the other's choice, the second changes nothing" {
  (first, second) = (open_tab("/"), open_tab("/"))
  ask_to_remove(first, slate)
  ask_to_remove(second, blue)
  choose_replacement(second, slate)
  first.click(accept_removal)
  expect second.is_visible("Another tab has removed or replaced {slate}, so nothing was changed.")
  expect count_of(second, blue) == 59 and swatches(second).size == 11
}

test "she can choose a color that another tab has added meanwhile" {
  (first, second) = (open_tab("/"), open_tab("/"))
  ask_to_remove(first, slate)
  second.click("Add a color")
  choose_replacement(first, purple)
  first.click(accept_removal)
  expect count_of(second, purple) == 30
}

// Each kind of step.

// The other tab has added a color, and has spattered every size of the rocket with it.
fn spattered(seed: Int) -> Icon {
  var made = Sample.rocket.icon().after(some(:set_color(13, teal))), dice = random.new(seed)
  for side in made.sides() {
    points = made.version(side).points().filter(_ => dice.chance(0.4))
    made.apply(:paint(side, points.map(point => Dab { point, ink: 13 })))
  }

  made
}

type Step = draw(Tool) | click(label: Text) | recolor | rename | start_anew

const buttons: List<Text> = ["Add a color", "Remove this color", "Fix 38, 5", "Fix 20, 16"]

const steps: List<Step> = Tool.all.map(tool => Step.draw(tool))
  + buttons.map(label => Step.click(label))
  + [Step.recolor, Step.rename, Step.start_anew]

fn take_step(tab: BrowserTab, step: Step) {
  // The rocket doesn't use this brown, so it can be removed.
  tab.click("#8a5a44")
  match step {
    :draw(tool) => {
      if tool != :move { choose_size(tab, 16) }
      tab.click(label_of(tool))
      tab.focus(board)
      tab.key_down("space")
      for key in ["right", "right", "down"] { tab.press(key) }

      tab.key_up("space")
    }
    :click(label) => if tab.count(css("[aria-label='{label}']")) > 0 { tab.click(label) }
    :recolor => {
      tab.type("Change this color", "#123456")
      tab.click("Brush")
    }
    :rename => {
      tab.type("Name", "Fox")
      tab.press("enter")
    }
    :start_anew => start_from(tab, "Example: Potion")
  }
}

test "a step saves the same icon, whether or not the tab had heard of the last save" {
  set_time_limit(120s)
  (step, newer) = (each(steps), spattered(each(1..=2)))
  behind = open_behind(Sample.rocket.icon(), newer)
  informed = open_blank_tab(browser: "elsewhere")
  informed.store(:local, "icon", json.encode(newer))
  informed.visit("/")
  if step is :click(label) { expect behind.is_visible(label) }

  take_step(behind, step)
  take_step(informed, step)
  expect saved_by(behind) == saved_by(informed)
}
