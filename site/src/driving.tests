// Steps and questions that the page tests share.
import test_tabs { BrowserTab, css, open_tab }
import ./rules/grid { Point }

pub const board = css("#board")

pub fn click_each(tab: BrowserTab, labels: [Str]) {
  for label in labels { tab.click(label) }
}

// Takes one of the New menu's choices.
pub fn start_from(tab: BrowserTab, choice: Str) { click_each(tab, ["New", choice]) }

pub fn open_new(choice: Str) -> BrowserTab {
  tab = open_tab("/")
  start_from(tab, choice)
  tab
}

pub fn open_blank(side: Int = 32) -> BrowserTab { open_new("Blank, {side} × {side}") }

pub fn point_at(tab: BrowserTab, x: Int, y: Int) { tab.point_at(board, F64(x) + 0.5, F64(y) + 0.5) }

pub fn drag(tab: BrowserTab, stops: [(Int, Int)]) {
  for index, (x, y) in stops {
    point_at(tab, x, y)
    if index == 0 { tab.pointer_down() }
  }

  tab.pointer_up()
}

pub type Pointer = mouse | finger

// These take a place in the window, whatever is there, as a hand does.
pub fn put_down(tab: BrowserTab, pointer: Pointer, x: F64, y: F64) {
  (front, right, down) = in_front(tab, x, y)
  if pointer == :finger { return tab.finger_down(front, right, down) }
  tab.point_at(front, right, down)
  tab.pointer_down()
}

pub fn slide_to(tab: BrowserTab, pointer: Pointer, x: F64, y: F64) {
  (front, right, down) = in_front(tab, x, y)
  match pointer {
    :mouse => tab.point_at(front, right, down)
    :finger => tab.finger_move(front, right, down)
  }
}

pub fn lift(tab: BrowserTab, pointer: Pointer) {
  if pointer == :finger { tab.finger_up() } else { tab.pointer_up() }
}

fn in_front(tab: BrowserTab, x: F64, y: F64) -> (Text, F64, F64) {
  front = css(if tab.count(css("dialog")) > 0 { "dialog" } else { "html" })
  corner = tab.bounding_box(front)
  (front, x - corner.x, y - corner.y)
}

pub fn choose_size(tab: BrowserTab, side: Int) {
  tab.click(css("[role=tab]", showing: "{side} px"))
}

// The pixels that a picture paints in one color, in reading order. A pixel that's painted twice is
// listed twice.
pub fn pixels_of(tab: BrowserTab, color: Str, picture: Str = "#board") -> List<Point> {
  layer = css("{picture} .pixels path[fill='{color}ff']")
  if tab.count(layer) == 0 { return [] }
  path = tab.attribute(layer, "d") else panic("a layer has a path")
  var pixels = List<Point>()
  for rect in numbers_in(path).chunks(5) {
    [left, top, width, height, _] = rect else panic("a rectangle has five numbers")
    for y in top..top + height {
      for x in left..left + width { pixels.push(Point(x, y)) }
    }
  }

  pixels.sorted_by(it => (it.y, it.x))
}

// The same pixels as a text, such as "1,2 2,2".
pub fn painted(tab: BrowserTab, color: Str, picture: Str = "#board") -> Text {
  pixels_of(tab, color, picture: picture).map(it => "{it.x},{it.y}").join(" ")
}

pub fn count_of(tab: BrowserTab, color: Str) -> Int { pixels_of(tab, color).size }

fn numbers_in(text: Str) -> List<Int> {
  text.bytes.split_where(letter => not letter.is_digit()).filter_map(it => it.utf8_lossy().to_int())
}

pub const black = "#1f1b33"
pub const white = "#ffffff"
pub const red = "#ef4b57"
pub const yellow = "#ffdc5e"
pub const blue = "#3577d9"
pub const slate = "#7d86a8"
pub const green = "#4cb868"

// Each added color starts as this.
pub const purple = "#9b6bf0"

// The palette's colors, which come after Transparent and before Add a color.
pub fn swatches(tab: BrowserTab) -> List<Text> {
  List.filled_by(tab.count(css(".swatches > *")) - 2, at => {
    tab.attribute(css(".swatches > :nth-child({at + 2})"), "aria-label") else ""
  })
}

pub fn chosen_color(tab: BrowserTab) -> Text? {
  tab.attribute(css(".swatch[aria-pressed=true]"), "aria-label")
}

pub fn chosen_tool(tab: BrowserTab) -> Text { tab.texts(css(".tool[aria-pressed=true]")).join(" ") }

pub const accept_import = css("dialog[aria-label=Import] .primary")

pub fn ask_to_remove(tab: BrowserTab, color: Str) { click_each(tab, [color, "Remove this color"]) }

pub const accept_removal = css("dialog[aria-label='Remove a color'] .primary")

pub fn choose_replacement(tab: BrowserTab, name: Str) { tab.click(css("dialog label", text: name)) }

pub fn choose_png(tab: BrowserTab, name: Str, body: [u8]) {
  tab.add_file(name, "image/png", body)
  tab.type(css("input[accept*=png]"), name)
}

// Moves the focus back until it's on the target.
pub fn tab_back_to(tab: BrowserTab, target: Str) {
  for _ in 0..20 {
    if not tab.is_focused(target) { tab.press("shift+tab") }
  }

  expect tab.is_focused(target)
}
