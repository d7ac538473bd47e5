import widgets/dialog
import ../rules/fitting { Fitted }
import ../rules/grid { Side }
import ../rules/icon { Icon, large_sides }
import ../rules/importing
import ../rules/palette { Limit, max_colors }
import ../state/intake { Offer }
import ../state/shown
import ./dialog_title { DialogTitle }
import ./picture { Picture }

pub view ImportDialog(offer: Offer) {
  var new_side: Side = importing.first_side(offer.picture.value)
  var limit: Limit = max_colors

  live fitted = fitting.fit(offer.picture.value, @new_side)
  live made = importing.new_icon(importing.icon_name(offer.name), @fitted, @limit)

  <dialog.Dialog class="roomy" aria-label="Import" on.close={intake.close()}>
    <DialogTitle title="Import a picture" on.close={intake.close()}/>
    <div class="halves">
      <div class="stack">
        <figure class="given">
          <img
            class="mount"
            class.enlarged={max(offer.picture.width, offer.picture.height) <= 160}
            file={offer.file}
            alt="The picture"
          />
          <figcaption>"{offer.name}, {offer.picture.width} × {offer.picture.height}"</figcaption>
        </figure>
        <div class="segmented" role="group" aria-label="Size of the new icon">
          for side in large_sides {
            <button aria-pressed={@new_side == side} on.click={@new_side = side}>
              "{side} × {side}"
            </button>
          }
        </div>
        <label>
          <span>"Most colors: " <strong>"{@limit}"</strong></span>
          <input
            type="range"
            aria-label="Most colors"
            min="1"
            max={max_colors}
            value={edit @limit}
          />
        </label>
      </div>
      <Outcome offer={offer} fitted={@fitted} made={@made}/>
    </div>
    <footer>
      <button on.click={intake.close()}>"Cancel"</button>
      <button class="primary" autofocus on.click={intake.start_icon(@made)}>"Import"</button>
    </footer>
  </dialog.Dialog>
}

// The icon as it would be, and what the picture loses on the way.
view Outcome(offer: Offer, fitted: Fitted, made: Icon) {
  live versions = shown.versions_of(made)
  live lost = importing.lost_colors(fitted, made.palette)

  <div class="stack outcome">
    <div class="mount sizes" role="img" aria-label="Every size, as it would be">
      for version in @versions {
        <figure>
          <Picture version={version} width={2 * version.side}/>
          <figcaption>"{version.side} px"</figcaption>
        </figure>
      }
    </div>
    <ul class="colors" aria-label="The palette, as it would be">
      for _, color in made.palette.colors {
        <li style.background-color="{color.css()}"><span class="sr-only">{color.hex()}</span></li>
      }
    </ul>
    <div role="status">
      <p>
        if max(offer.picture.width, offer.picture.height) > fitted.side {
          <strong class="warning">"It was shrunk to {fitted.width} × {fitted.height},"</strong>
          " which can lose fine lines."
        } else {
          "It fits without shrinking."
        }
      </p>
      <p>
        if @lost > 0 {
          <strong class="warning">"Colors were lost:"</strong>
          " {@lost.with_commas()} became the nearest in the palette."
        } else {
          "Every color was kept."
        }
      </p>
    </div>
  </div>
}
