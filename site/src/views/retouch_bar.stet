// The line above the board, which says what drawing there will do.
import icons { Icon }
import ../state/overlay
import ../state/shown
import ../state/workshop

pub view RetouchBar() {
  count = shown.current.retouched.size

  <div class="retouch-bar">
    if workshop.is_on_large {
      <p>"Draw the original, and the smaller sizes follow. Open one to retouch it."</p>
    } else {
      if count == 0 {
        <p>"What you paint here stays, however the original changes."</p>
      } else {
        <p>
          <span class="dog-ear"></span>
          "{count.with_noun("pixel stays", "pixels stay")} as retouched, until released."
        </p>
      }
      <button class="small" on.click={overlay.show(:compare)}>
        <Icon name={icons.columns_3}/>
        "Compare"
      </button>
      <button class="small" disabled={count == 0} on.click={workshop.release_all()}>
        <Icon name={icons.pin_off}/>
        "Release all"
      </button>
    }
  </div>
}
