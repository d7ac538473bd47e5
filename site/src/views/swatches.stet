import icons { Icon }
import ../rules/grid { Ink, clear }
import ../rules/palette { Rgb }
import ../state/double_clicks
import ../state/hand
import ../state/mixing
import ../state/removal
import ../state/shown
import ../state/workshop

pub view Swatches() {
  <section aria-label="Palette">
    <h2>"Palette"</h2>
    <div class="swatches">
      <button
        id="swatch-{clear}"
        class="plain swatch transparent"
        aria-label="Transparent"
        data-tip="Transparent"
        aria-pressed={hand.pen.ink == clear}
        on.click={hand.choose_ink(clear)}
      ></button>
      for ink, color in shown.icon.palette.colors {
        <button
          id="swatch-{ink}"
          class="plain swatch"
          style.background-color="{color.css()}"
          aria-label={color.hex()}
          aria-pressed={hand.pen.ink == ink}
          on.click={hand.choose_ink(ink)}
        ></button>
      }
      <button
        class="ghost swatch"
        aria-label="Add a color"
        data-tip="Add a color"
        disabled={workshop.icon.palette.free_ink() is none}
        on.click={mixing.add_color()}
      >
        <Icon name={icons.plus}/>
      </button>
    </div>
    if shown.icon.palette.colors.get(hand.pen.ink) is some(color) {
      <Mixer ink={hand.pen.ink} color={color}/>
    }
  </section>
}

view Mixer(ink: Ink, color: Rgb) {
  retouched_sides = workshop.icon.sides_retouched_in(ink)

  <div class="mixer">
    <input
      type="color"
      aria-label="Change this color"
      data-tip="Change this color"
      value={color.hex()}
      on.input={mixing.try_color(ink, value)}
      on.change={mixing.keep_trial()}
      on.blur={mixing.keep_trial()}
    />
    <span class="hex">{color.hex()}</span>
    <button
      class="ghost icon"
      aria-label="Remove this color"
      data-tip="Remove this color"
      disabled={not workshop.icon.can_remove(ink)}
      on.click={if double_clicks.admit_and_remember(event) { removal.begin(ink) }}
    >
      <Icon name={icons.trash}/>
    </button>
  </div>
  <small class="muted">
    "Changing a color repaints every size."
    if workshop.icon.palette.colors.size == 1 {
      " The last color can't be removed."
    } else if not retouched_sides.is_empty() {
      " To remove this one, first release or repaint its retouches at "
      "{retouched_sides.map(side => "{side} px").join(" and ")}."
    }
  </small>
}
