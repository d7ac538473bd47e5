import test_tabs { css, open_tab }
import ./driving {
  ask_to_remove, black, choose_size, drag, green, open_blank, painted, purple, red, swatches,
  yellow,
}

with test_tabs

test "changing a color repaints every size, as one step" {
  tab = open_tab("/")
  small = ".day [data-side='24']"
  flame = painted(tab, yellow, picture: small)
  tab.click(yellow)

  // Contrast decides between two thin lines, so this green is just as bright as the yellow.
  tab.type("Change this color", "#a0ffa0")
  tab.click("Brush")
  expect flame != "" and painted(tab, "#a0ffa0", picture: small) == flame
  expect painted(tab, yellow) == ""
  tab.click("Undo")
  expect painted(tab, yellow, picture: small) == flame and tab.is_disabled("Undo")
}

// Closing the picker with Escape sends `input` with the color that it had, and no `change`.
test "Undo brings back a color after its picker has been closed without a choice" {
  tab = open_tab("/")
  tab.type("Change this color", "#123456")
  tab.click("Brush")
  tab.focus("Change this color")
  tab.fire_event("Change this color", "input")
  tab.press("ctrl+z")
  expect tab.texts(css(".hex")) == [black]
  tab.click("Brush")
  expect tab.texts(css(".hex")) == [black] and tab.is_enabled("Redo")
}

test "a new color is ready to paint with, until the palette is full" {
  tab = open_blank()
  tab.click("Add a color")
  tab.type("Change this color", "#123456")
  drag(tab, [(3, 3)])
  expect painted(tab, "#123456") == "3,3"
  for _ in 13..24 { tab.click("Add a color") }

  expect tab.is_disabled("Add a color")
}

test "removing a color from a full palette makes room for one, which comes last and is chosen" {
  tab = open_blank()
  for _ in 0..12 { tab.click("Add a color") }

  expect tab.is_disabled("Add a color")
  ask_to_remove(tab, green)
  tab.click("Add a color")
  colors = swatches(tab)
  expect colors.size == 24 and colors[10] == "#8a5a44" and colors[23] == purple
  expect tab.is_disabled("Add a color")

  // The added colors all look alike, so this goes by place. Transparent comes before them all.
  expect tab.count(css(".swatch[aria-pressed=true]")) == 1
  expect tab.attribute(css(".swatches > :nth-child(25)"), "aria-pressed") == "true"
}

test "a color that only a retouch uses can't be removed until that's released" {
  tab = open_blank()
  choose_size(tab, 12)
  tab.click(red)
  drag(tab, [(3, 3)])
  expect tab.is_disabled("Remove this color")
  tab.click("Release all")
  tab.click("Remove this color")
  expect tab.count(css("[aria-label='{red}']")) == 0
  drag(tab, [(4, 4)])
  expect painted(tab, black) == "4,4"
}
