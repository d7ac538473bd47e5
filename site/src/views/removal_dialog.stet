import widgets/dialog
import ../rules/grid { Ink, clear }
import ../rules/palette { Rgb }
import ../state/overlay { Question }
import ../state/removal
import ../state/workshop
import ./dialog_title { DialogTitle }

pub view RemovalDialog(question: Question, on.close) {
  colors = workshop.icon.palette.colors
  removed = colors.get(question.ink) else return
  count = workshop.icon.large.count(question.ink)

  <dialog.Dialog class="roomy slim" aria-label="Remove a color" on.close={on.close()}>
    <DialogTitle title="Remove {removed.hex()}" on.close={on.close()}/>
    <p>
      <Patch color={removed}/>
      "The original has {count.with_noun("pixel", "pixels")} of this color."
    </p>
    <form id="removal" on.submit={removal.accept()}>
      <fieldset>
        <legend>"What takes its place?"</legend>
        <div class="choices">
          <Choice ink={clear} color={none} is_chosen={question.replacement == clear}/>
          for ink, color in colors {
            if ink != question.ink {
              <Choice ink={ink} color={color} is_chosen={ink == question.replacement}/>
            }
          }
        </div>
      </fieldset>
    </form>
    <footer>
      <button on.click={on.close()}>"Cancel"</button>
      <button class="primary" form="removal">"Remove"</button>
    </footer>
  </dialog.Dialog>
}

// Shades can be too close to tell apart by eye, so each has its hex number too.
view Choice(ink: Ink, color: Rgb?, is_chosen: Bool) {
  <label>
    <input
      type="radio"
      name="replacement"
      checked={is_chosen}
      autofocus={is_chosen}
      on.change={removal.choose(ink)}
    />
    <Patch color={color}/>
    if color is some(shade) { <span class="hex">{shade.hex()}</span> } else { "Transparent" }
  </label>
}

view Patch(color: Rgb?) {
  if color is some(shade) {
    <span class="patch" style.background-color="{shade.css()}"></span>
  } else {
    <span class="patch transparent"></span>
  }
}
