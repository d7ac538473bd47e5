import ../rules/grid { clear }
import ../state/hand
import ../state/shown

pub view Swatches() {
  <section aria-label="Palette">
    <h2>"Palette"</h2>
    <div class="swatches">
      <button
        class="plain swatch transparent"
        aria-label="Transparent"
        data-tip="Transparent"
        aria-pressed={hand.pen.ink == clear}
        on.click={hand.choose_ink(clear)}
      ></button>
      for ink, color in shown.icon.palette.colors {
        <button
          class="plain swatch"
          style.background-color="{color.css()}"
          aria-label={color.hex()}
          aria-pressed={hand.pen.ink == ink}
          on.click={hand.choose_ink(ink)}
        ></button>
      }
    </div>
  </section>
}
