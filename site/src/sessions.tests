// Drawn sessions at the page, beside a plain model of its state. The claims in app.stet say where a
// change may come from, and this checks that it's for the size, the pen and the pixels in use.
import json
import random
import test_tabs { BrowserTab, css, open_blank_tab }
import ./driving { accept_removal, board, choose_replacement, choose_size }
import ./rules/grid { Point, Side, clear }
import ./rules/icon { Change, Dab, Icon }
import ./rules/palette { Rgb }
import ./rules/samples { Sample }
import ./rules/sketches { dot }
import ./rules/stroke { Mirror, Pen, Stroke, Tool }
import ./views/tool_labels { label_of }

with test_tabs

fn pick<T: Copy>(edit dice: random.Rng, choices: [T]) -> T { choices[dice.below(choices.size)] }

data Session {
  tab: BrowserTab,
  dice: random.Rng,
  icon: Icon,
  side: Side,
  mirror: Mirror = Mirror {},
  earlier: List<Icon> = [],
}

// A potion, with a retouch in the middle of each smaller size, where the strokes will pass.
fn Session.new(seed: Int) -> Session {
  var potion = Sample.potion.icon()
  for side in potion.sides()[1..] { potion.apply(dot(side, side / 2, side / 2, 3)) }

  tab = open_blank_tab()
  tab.store(:local, "icon", json.encode(potion))
  tab.visit("/")
  Session { tab, dice: random.new(seed), side: potion.large.side, icon: potion }
}

fn Session.expect_step(edit self, change: Change) {
  next = @icon.after(change)
  if next == @icon { return }
  @earlier.push(replace(edit @icon, next))
}

// Presses an arrow key, and gives the pixel that the page then says the cursor is on.
fn Session.move_cursor(edit self) -> Point {
  @tab.press_in(board, pick(edit @dice, ["left", "right", "up", "down"]))
  numbers = @tab.texts(css(".position"))[0].split(',').filter_map(it => it.trim().to_int())
  Point(numbers[0], numbers[1])
}

fn Session.open_size_for(edit self, tool: Tool) {
  sides = @icon.sides()
  @side = match tool {
    :move => sides[0]
    :release => pick(edit @dice, sides[1..])
    else => pick(edit @dice, sides)
  }

  choose_size(@tab, @side)
}

fn Session.draw(edit self, tool: Tool) {
  pen = Pen {
    tool,
    ink: pick(edit @dice, @icon.palette.colors.keys()),
    width: 1 + @dice.below(3),
    mirror: @mirror,
  }

  @tab.click(@icon.palette.colors[pen.ink].hex())
  @tab.click(label_of(pen.tool))
  @tab.click("Width {pen.width}")
  start = @move_cursor()
  @tab.key_down("space")
  later = List.filled_by(@dice.below(5), _ => @move_cursor())
  is_dropped = @dice.below(8) == 7
  if is_dropped { @tab.press("escape") }
  @tab.key_up("space")
  if not is_dropped {
    @expect_step(Stroke { pen, start, later }.change(@icon.version(@side)))
  }
}

fn Session.recolor(edit self) {
  ink = pick(edit @dice, @icon.palette.colors.keys())
  color = Rgb { red: ink, green: u8(@dice.below(256)), blue: 0 }
  @tab.click(@icon.palette.colors[ink].hex())
  @tab.type("Change this color", color.hex())
  @tab.click("Brush")
  @expect_step(:set_color(ink, color))
}

// A removal is the same as repainting each pixel and then removing the swatch, but is one step.
fn Session.remove_color(edit self) {
  colors = copy @icon.palette.colors
  ink = pick(edit @dice, colors.keys())
  @tab.click(colors[ink].hex())
  if @icon.retouches.values().has(ink) {
    expect @tab.is_disabled("Remove this color")
    return
  }

  @tab.click("Remove this color")
  points = @icon.large.points().filter(point => @icon.large.at(point) == ink)
  choice = pick(edit @dice, [clear] + colors.keys().filter(other => other != ink))
  if not points.is_empty() {
    choose_replacement(@tab, colors.get(choice)?.hex() else "Transparent")
    @tab.click(accept_removal)
  }

  @earlier.push(@icon)
  @icon.apply(:paint(@icon.large.side, points.map(point => Dab { point, ink: choice })))
  @icon.apply(:remove_unused_swatch(ink))
}

type Errand =
  | mirror_left_right
  | mirror_top_bottom
  | recolor
  | release_all
  | remove_color
  | undo
  | undo_and_redo

fn Session.run(edit self, errand: Errand) {
  match errand {
    :mirror_left_right => {
      @tab.click("Mirror left and right")
      @mirror.left_right = not @mirror.left_right
    }
    :mirror_top_bottom => {
      @tab.click("Mirror top and bottom")
      @mirror.top_bottom = not @mirror.top_bottom
    }
    :recolor => @recolor()
    :release_all => if not @icon.retouched(@side).is_empty() {
      @tab.click("Release all")
      @expect_step(:release(@side, @icon.version(@side).points()))
    }
    :remove_color => @remove_color()
    :undo => if @earlier.pop() is some(previous) {
      @tab.click("Undo")
      @icon = previous
    }
    :undo_and_redo => if not @earlier.is_empty() {
      @tab.click("Undo")
      @tab.click("Redo")
    }
  }
}

fn Session.is_saved(self) -> Bool {
  json.try_decode<Icon>(@tab.stored(:local, "icon") else "") == @icon
}

test "each tool and button saves the change that it should, and no other" {
  set_time_limit(120s)
  var session = Session(each(1..=4))
  for round in 0..3 * Tool.all.size {
    tool = Tool.all[round % Tool.all.size]
    session.open_size_for(tool)
    session.draw(tool)
    expect session.is_saved()
    session.run(Errand.all[round % Errand.all.size])
    expect session.is_saved()
  }
}
