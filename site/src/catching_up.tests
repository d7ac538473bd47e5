// A tab that the browser has frozen, or has kept for the Back button, can miss another's saves.
import json
import random
import test_tabs { BrowserTab, css, open_blank_tab, wait }
import ./driving {
  accept_import, accept_removal, ask_to_remove, board, choose_png, choose_replacement, choose_size,
  slate, start_from,
}
import ./rules/grid { Point, Side }
import ./rules/icon { Change, Dab, Icon }
import ./rules/palette { Rgb }
import ./rules/pictures { solid }
import ./rules/png_file
import ./rules/samples { Sample }
import ./rules/sketches { dot }
import ./rules/stroke { Tool }
import ./views/tool_labels { label_of }

with test_tabs

const blank = Icon.blank("Untitled", 32)
const teal = Rgb { red: 0, green: 128, blue: 128 }

// A tab that shows one icon, while another is saved.
fn open_behind(shown: Icon, saved: Icon) -> BrowserTab {
  tab = open_blank_tab()
  tab.store(:local, "icon", json.encode(shown))
  tab.visit("/")
  tab.store(:local, "icon", json.encode(saved), is_heard: false)
  tab
}

fn saved_by(tab: BrowserTab) -> Icon {
  json.try_decode<Icon>(tab.stored(:local, "icon") else "") else panic("an icon is saved")
}

// The other tab has added a color, and has put a dot of it at 9, 9.
fn with_teal_dot(side: Side) -> Icon {
  var made = blank.after(some(:set_color(13, teal)))
  made.apply(dot(side, 9, 9, 13))
  made
}

test "a move carries along a pixel that this tab hadn't heard of" {
  tab = open_behind(blank, with_teal_dot(32))
  tab.click("Move")
  tab.focus(board)
  tab.key_down("space")
  tab.press("right")
  tab.key_up("space")
  expect saved_by(tab).large.at(Point(10, 9)) == 13
}

test "a fill goes round a retouch that this tab hadn't heard of" {
  tab = open_behind(blank, with_teal_dot(16))
  choose_size(tab, 16)
  tab.click("Fill")
  tab.press_in(board, "space")
  small = saved_by(tab).version(16)
  expect small.at(Point(9, 9)) == 13 and small.at(Point(0, 0)) == 1
}

test "a new color doesn't replace one that this tab hadn't heard of" {
  tab = open_behind(blank, with_teal_dot(16))
  tab.click("Add a color")
  colors = saved_by(tab).palette.colors
  expect colors[13] == teal and colors.size == 14
}

test "New asks before it replaces work that this tab hadn't heard of" {
  tab = open_behind(blank, with_teal_dot(32))
  start_from(tab, "Example: Potion")
  expect saved_by(tab) == with_teal_dot(32) and tab.is_visible("Replace this icon?")
}

// The other tab has added a color, and has spattered every size of the rocket with it.
fn spattered(seed: Int) -> Icon {
  var made = Sample.rocket.icon().after(some(:set_color(13, teal))), dice = random.new(seed)
  for side in made.sides() {
    points = made.version(side).points().filter(_ => dice.chance(0.4))
    made.apply(:paint(side, points.map(point => Dab { point, ink: 13 })))
  }

  made
}

type Step = draw(Tool) | click(label: Text) | recolor | rename | start_anew

const buttons: List<Text> = ["Add a color", "Remove this color", "Fix 38, 5", "Fix 20, 16"]

const steps: List<Step> = Tool.all.map(tool => Step.draw(tool))
  + buttons.map(label => Step.click(label))
  + [Step.recolor, Step.rename, Step.start_anew]

fn take_step(tab: BrowserTab, step: Step) {
  // The rocket doesn't use this brown, so it can be removed.
  tab.click("#8a5a44")
  match step {
    :draw(tool) => {
      if tool != :move { choose_size(tab, 16) }
      tab.click(label_of(tool))
      tab.focus(board)
      tab.key_down("space")
      for key in ["right", "right", "down"] { tab.press(key) }

      tab.key_up("space")
    }
    :click(label) => if tab.count(css("[aria-label='{label}']")) > 0 { tab.click(label) }
    :recolor => {
      tab.type("Change this color", "#123456")
      tab.click("Brush")
    }
    :rename => {
      tab.type("Name", "Fox")
      tab.press("enter")
    }
    :start_anew => start_from(tab, "Example: Potion")
  }
}

test "a step saves the same icon, whether or not the tab had heard of the last save" {
  set_time_limit(120s)
  (step, newer) = (each(steps), spattered(each(1..=2)))
  behind = open_behind(Sample.rocket.icon(), newer)
  informed = open_blank_tab(browser: "elsewhere")
  informed.store(:local, "icon", json.encode(newer))
  informed.visit("/")
  if step is :click(label) { expect behind.is_visible(label) }

  take_step(behind, step)
  take_step(informed, step)
  expect saved_by(behind) == saved_by(informed)
}

test "but Release all leaves a retouch that this tab hadn't shown" {
  shown = blank.after(some(dot(16, 1, 1, 1)))
  tab = open_behind(shown, shown.after(some(dot(16, 9, 9, 1))))
  choose_size(tab, 16)
  tab.click("Release all")
  expect saved_by(tab).retouched(16) == [Point(9, 9)]
}

fn aim_red_square_at_original(tab: BrowserTab) {
  choose_png(tab, "red.png", png_file.encode(solid(32, 32, 0xff0000ff)))
  tab.click("Original")
}

test "an import keeps a color and a retouch that were saved while its dialog was open" {
  tab = open_behind(blank, blank)
  aim_red_square_at_original(tab)
  tab.store(:local, "icon", json.encode(with_teal_dot(16)), is_heard: each(false, true))
  tab.click(accept_import)
  saved = saved_by(tab)
  expect saved.palette.colors[13] == teal and saved.retouches == with_teal_dot(16).retouches
  expect saved.palette.colors[14].hex() == "#ff0000" and saved.large.at(Point(0, 0)) == 14
}

test "an import as a new icon asks before it replaces work that this tab hadn't heard of" {
  tab = open_behind(blank, with_teal_dot(32))
  choose_png(tab, "red.png", png_file.encode(solid(1, 1, 0xff0000ff)))
  tab.click(accept_import)
  expect saved_by(tab) == with_teal_dot(32) and tab.is_visible("Replace this icon?")
}

test "an import that's meant for the original doesn't retouch a larger icon that has replaced it" {
  tab = open_behind(blank, blank)
  aim_red_square_at_original(tab)
  is_heard = each(false, true)
  tab.store(:local, "icon", json.encode(Sample.rocket.icon()), is_heard: is_heard)
  if not is_heard {
    tab.click(accept_import)
    expect tab.is_visible("Another tab has replaced the icon, so choose again.")
  }

  expect saved_by(tab) == Sample.rocket.icon()
  expect tab.texts(css("dialog [aria-pressed=true]")) == ["32 × 32"]
}

// The rocket's slate has ink 4, and the blue that's nearest to it has 9.
fn rocket_after(changes: [Change]) -> Icon {
  var made = Sample.rocket.icon()
  for change in changes { made.apply(change) }

  made
}

test "a removal keeps what was saved while its question was open" {
  tab = open_behind(Sample.rocket.icon(), Sample.rocket.icon())
  ask_to_remove(tab, slate)
  newer =
    rocket_after([:set_color(9, teal), :set_color(13, teal), dot(48, 0, 0, 4), dot(24, 0, 0, 13)])
  is_heard = each(false, true)
  tab.store(:local, "icon", json.encode(newer), is_heard: is_heard)
  if is_heard {
    expect tab.is_visible("The original has 31 pixels of this color.")
  }

  tab.click(accept_removal)
  saved = saved_by(tab)
  expect saved.large.count(9) == 60 and saved.retouches == newer.retouches
  expect saved.palette.colors == newer.palette.colors.filter((ink, _) => ink != 4)
  tab.click("Undo")
  expect saved_by(tab) == newer
}

test "a removal changes nothing, and says why, if another tab has got in its way" {
  (newer, reason): (Icon, Str) = each(
    (rocket_after([:remove_swatch(4, 1)]), "removed or replaced #7d86a8"),
    (rocket_after([:remove_swatch(9, 1)]), "removed or replaced #3577d9"),
    (rocket_after([:remove_swatch(4, 1), :set_color(4, teal)]), "removed or replaced #7d86a8"),
    (rocket_after([:remove_swatch(9, 1), :set_color(9, teal)]), "removed or replaced #3577d9"),
    (rocket_after([dot(24, 0, 0, 4)]), "used that color in a retouch"),
    (Sample.potion.icon(), "replaced the icon"),
  )
  tab = open_behind(Sample.rocket.icon(), Sample.rocket.icon())
  ask_to_remove(tab, slate)
  is_heard = each(false, true)
  tab.store(:local, "icon", json.encode(newer), is_heard: is_heard)
  if not is_heard { tab.click(accept_removal) }
  wait(1m)
  expect tab.is_visible("Another tab has {reason}, so nothing was changed.")
  expect saved_by(tab) == newer and tab.count(css("dialog")) == 0 and tab.is_disabled("Undo")
}

test "a color isn't removed for Transparent if another tab has made it the last one" {
  var newer = blank.after(some(dot(32, 0, 0, 4)))
  tab = open_behind(newer, newer)
  ask_to_remove(tab, slate)
  choose_replacement(tab, "Transparent")
  for ink in blank.palette.colors.keys() { newer.apply(:remove_unused_swatch(ink)) }

  tab.store(:local, "icon", json.encode(newer), is_heard: false)
  tab.click(accept_removal)
  expect tab.is_visible("Another tab has removed every other color, so nothing was changed.")
  expect saved_by(tab) == newer
}

test "a color that looked unused is asked about, if another tab has drawn with it" {
  tab = open_behind(blank, blank.after(some(dot(32, 0, 0, 4))))
  ask_to_remove(tab, slate)
  expect tab.is_visible("The original has 1 pixel of this color.")
}
