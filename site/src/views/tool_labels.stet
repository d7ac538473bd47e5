// How each tool is presented.
import icons
import widgets/shortcuts { Keys }
import ../rules/stroke { Tool }

pub table label_of(tool: Tool) -> Str {
  :brush   => "Brush"
  :eraser  => "Eraser"
  :fill    => "Fill"
  :line    => "Line"
  :box     => "Box"
  :oval    => "Oval"
  :move    => "Move"
  :picker  => "Pick"
  :release => "Release"
}

pub table hint_for(tool: Tool) -> Str {
  :brush        => "Drag to paint. The right button erases."
  :eraser       => "Drag to make pixels transparent."
  :fill         => "Click an area to fill it."
  :line         => "Drag from one end to the other."
  :box or :oval => "Drag from corner to corner."
  :move         => "Drag to move the original. What leaves the board is cut off."
  :picker       => "Click a pixel to take its color."
  :release      => "Drag over retouched pixels to let them follow the original again."
}

pub table picture_of(tool: Tool) -> icons.Drawing {
  :brush   => icons.brush
  :eraser  => icons.eraser
  :fill    => icons.paint_bucket
  :line    => icons.slash
  :box     => icons.square
  :oval    => icons.circle
  :move    => icons.move
  :picker  => icons.pipette
  :release => icons.pin_off
}

pub table key_for(tool: Tool) -> Keys {
  :brush   => "b"
  :eraser  => "e"
  :fill    => "f"
  :line    => "l"
  :box     => "u"
  :oval    => "o"
  :move    => "v"
  :picker  => "i"
  :release => "r"
}
