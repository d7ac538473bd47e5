import test_tabs { BrowserTab, css }
import ./driving { black, choose_size, drag, open_blank, painted }

with test_tabs

// Two stray pixels, a doubled corner and an uneven step.
fn open_jagged() -> BrowserTab {
  tab = open_blank()
  drag(tab, [(20, 1)])
  drag(tab, [(28, 2)])
  for (from, to, y) in [(1, 3, 5), (3, 5, 6), (1, 3, 20), (4, 4, 21), (5, 6, 22)] {
    drag(tab, [(from, y), (to, y)])
  }

  tab
}

test "each kind of flaw is counted, listed and marked where it is" {
  tab = open_jagged()
  expect tab.texts(css(".group .badge")) == ["2", "1", "1"]
  expect tab.texts(css(".group li"))
    == ["At 20, 1 Fix", "At 28, 2 Fix", "At 3, 5 Fix", "At 4, 21 steps of 3, 1, 2"]
  expect tab.attribute(css("#board .mark-corner .halo"), "d") == "M3 5.5l.5-.5l.5 .5l-.5 .5z"
  expect tab.attribute(css("#board .mark-step .halo"), "d") == "M4 21H5V22H4z"
  tab.hover("Fix 28, 2")
  expect tab.attribute(css(".spotlit .halo"), "d") == "M28 2.5a.5 .5 0 0 0 1 0a.5 .5 0 0 0-1 0"
}

test "a kind that's turned off is still counted, but isn't marked" {
  tab = open_jagged()
  tab.click("Mark stray pixels")
  expect tab.count(css("#board .mark")) == 2 and tab.texts(css(".flaws-stray .badge")) == ["2"]
  tab.click("Mark stray pixels")
  expect tab.count(css("#board .mark")) == 4
}

test "fixing changes only the marked pixels" {
  tab = open_jagged()
  tab.click("Fix these stray pixels")
  tab.click("Fix 3, 5")
  expect painted(tab, black) == "1,5 2,5 3,6 4,6 5,6 1,20 2,20 3,20 4,21 5,22 6,22"
  expect tab.texts(css(".group .badge")) == ["0", "0", "1"]
}

test "a fix on a smaller size is a retouch, and leaves the original alone" {
  tab = open_blank()
  drag(tab, [(20, 2)])
  choose_size(tab, 16)
  tab.click("Fix 10, 1")
  expect painted(tab, black) == "" and tab.is_visible("1 retouched")
  choose_size(tab, 32)
  expect painted(tab, black) == "20,2"
}
