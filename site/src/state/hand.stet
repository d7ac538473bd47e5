// The tool, the color and the options that the designer has chosen.
import ../rules/grid { Ink, clear }
import ../rules/stroke { Mirror, Pen, Tool, Width }
import ./workshop

var chosen = Pen {}

// A choice can stop making sense, as when its color is removed or another size is opened.
pub live pen = Pen {
  ..@chosen,
  tool: if can_use(@chosen.tool) { @chosen.tool } else { :brush },
  ink: if @palette.offers(@chosen.ink) { @chosen.ink } else { @palette.colors.key_at(0) },
}

live palette = workshop.icon.palette

// The large version has nothing to release, and moving a small one would retouch every pixel.
pub fn can_use(tool: Tool) -> Bool {
  match tool {
    :release => not workshop.is_on_large
    :move => workshop.is_on_large
    else => true
  }
}

pub fn choose_tool(tool: Tool) { @chosen.tool = tool }

// Someone who chooses a color means to paint with it.
pub fn choose_ink(ink: Ink) {
  @chosen.ink = ink
  if @chosen.tool is :eraser | :move | :picker | :release { @chosen.tool = :brush }
}

pub fn choose_width(width: Width) { @chosen.width = width }

pub fn toggle_left_right() { @chosen.mirror.left_right = not @chosen.mirror.left_right }

pub fn toggle_top_bottom() { @chosen.mirror.top_bottom = not @chosen.mirror.top_bottom }
