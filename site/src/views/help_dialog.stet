import widgets/dialog
import widgets/shortcuts
import ./commands
import ./dialog_title { DialogTitle }

pub view HelpDialog(on.close) {
  <dialog.Dialog class="roomy" aria-label="How it works" on.close={on.close()}>
    <DialogTitle title="How it works" on.close={on.close()}/>
    <div class="columns">
      <div class="stack">
        <p>
          <strong>"Draw the original. "</strong>
          "The smaller sizes are derived as you draw. They keep thin outlines, and never blend colors."
        </p>
        <p>
          <strong>"Retouch the smaller sizes. "</strong>
          "A pixel that you paint there gets a folded corner, and stays until you release it."
        </p>
        <p>
          <strong>"Check the jagged places. "</strong>
          "The marks are only advice, since a lone pixel may be a star or an eye."
        </p>
        <p>
          <strong>"Export. "</strong>
          "Each size becomes a PNG, or an SVG file of rectangles that never overlap. "
          "An ICO holds them all."
        </p>
        <p>
          <strong>"Import a PNG, "</strong>
          "or drop one on the page, to start a new icon or bring back a size that you edited elsewhere."
        </p>
        <p>
          <strong>"On the board, "</strong>
          "the right button erases, Alt and a click picks a color, and Escape drops a stroke. "
          "Without a pointer, move with the arrow keys and hold Space to draw."
        </p>
        <p class="muted">
          "This browser keeps your icon after each change. Nothing is sent anywhere."
        </p>
      </div>
      <div class="keys"><shortcuts.Sheet commands={commands.all}/></div>
    </div>
  </dialog.Dialog>
}
