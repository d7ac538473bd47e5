import widgets/dialog
import ../rules/fitting { Fitted }
import ../rules/grid { Side }
import ../rules/icon { Icon, large_sides }
import ../rules/importing
import ../rules/palette { Limit, max_colors }
import ../state/intake
import ../state/overlay { Offer }
import ../state/shown
import ../state/workshop
import ./dialog_title { DialogTitle }
import ./picture { Picture }

pub view ImportDialog(offer: Offer, on.close) {
  var new_side: Side = importing.first_side(offer.picture.value)
  var chosen_limit: Limit = max_colors

  // Which of this icon's sizes the picture goes into. With none, it starts a new icon.
  var target: Side? = none

  // If another tab changes the original's size, the same number means another thing.
  task choose_afresh {
    restart on workshop.icon.large.side

    @target = none
  }

  live fewest_colors = if @target is none { 1 } else { workshop.icon.palette.colors.size }
  live limit: Limit = max(@chosen_limit, @fewest_colors)
  live fitted = fitting.fit(offer.picture.value, @target else @new_side)
  live made = if @target is none {
    importing.new_icon(importing.icon_name(offer.name), @fitted, @limit)
  } else {
    workshop.icon.after(importing.change(workshop.icon, @fitted, @limit))
  }

  fn accept() {
    if @target is none { intake.start_icon(@made) } else { intake.bring_in(@fitted, @limit) }
  }

  <dialog.Dialog class="roomy" aria-label="Import" on.close={on.close()}>
    <DialogTitle title="Import a picture" on.close={on.close()}/>
    <div class="halves">
      <div class="stack">
        <Given offer={offer}/>
        <Destination target={edit @target} new_side={edit @new_side}/>
        <label>
          <span>"Most colors: " <strong>"{@limit}"</strong></span>
          <input
            type="range"
            aria-label="Most colors"
            min={@fewest_colors}
            max={max_colors}
            value={@limit}
            on.input={@chosen_limit = value}
          />
        </label>
      </div>
      <Outcome offer={offer} fitted={@fitted} made={@made}/>
    </div>
    <footer>
      <button on.click={on.close()}>"Cancel"</button>
      <button class="primary" autofocus on.click={accept()}>"Import"</button>
    </footer>
  </dialog.Dialog>
}

// A picture up to this size is shown enlarged, so its pixels have to be kept sharp.
const small_length = 160

view Given(offer: Offer) {
  is_small = offer.picture.value.longer_side() <= small_length

  <figure>
    <img class="mount" class.enlarged={is_small} file={offer.file} alt="The picture"/>
    <figcaption>"{offer.name}, {offer.picture.width} × {offer.picture.height}"</figcaption>
  </figure>
}

view Destination(edit target: Side?, edit new_side: Side) {
  <fieldset>
    <legend>"As a new icon"</legend>
    <div class="segmented">
      for side in large_sides {
        <button
          aria-pressed={@target is none and @new_side == side}
          on.click={
            @target = none
            @new_side = side
          }
        >
          "{side} × {side}"
        </button>
      }
    </div>
  </fieldset>
  <fieldset>
    <legend>"Or into this icon"</legend>
    <div class="segmented">
      for side in workshop.icon.sides() {
        <button aria-pressed={@target == side} on.click={@target = side}>
          if side == workshop.icon.large.side { "Original" } else { "{side} px" }
        </button>
      }
    </div>
  </fieldset>
  <small class="muted">
    if @target is none {
      "The new icon takes this one's place."
    } else if @target == workshop.icon.large.side {
      "It replaces the original, and retouches stay."
    } else {
      "The pixels that differ become retouches."
    }
  </small>
}

// The icon as it would be, and what the picture loses on the way.
view Outcome(offer: Offer, fitted: Fitted, made: Icon) {
  live versions = shown.versions_of(made)
  live lost = importing.lost_colors(fitted, made.palette)

  <div class="stack outcome">
    <div class="mount sizes" role="img" aria-label="Every size, as it would be">
      for version in @versions {
        <figure>
          <Picture version={version} width={2 * version.side}/>
          <figcaption>"{version.side} px"</figcaption>
        </figure>
      }
    </div>
    <ul class="colors" aria-label="The palette, as it would be">
      for _, color in made.palette.colors {
        <li style.background-color="{color.css()}"><span class="sr-only">{color.hex()}</span></li>
      }
    </ul>
    <div role="status">
      <p>
        if offer.picture.value.longer_side() > fitted.side {
          <strong class="warning">"It was shrunk to {fitted.width} × {fitted.height},"</strong>
          " which can lose fine lines."
        } else {
          "It fits without shrinking."
        }
      </p>
      <p>
        if @lost > 0 {
          <strong class="warning">"Colors were lost:"</strong>
          " {@lost.with_commas()} became the nearest in the palette."
        } else {
          "Every color was kept."
        }
      </p>
    </div>
  </div>
}
