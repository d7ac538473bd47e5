// The PNG that's being imported. The icon isn't changed until it's accepted.
import widgets/toasts
import ../rules/bitmap { Bitmap, max_length }
import ../rules/fitting { Fitted }
import ../rules/icon { Icon }
import ../rules/importing
import ../rules/palette { Limit }
import ../rules/png_file
import ../rules/png_rows { Refusal }
import ./filing
import ./gesture
import ./mixing
import ./overlay { Offer }
import ./workshop

var offers_made = 0

pub action open_file(file: File) {
  restart if running

  name = Files.name(file)
  picture = await read_picture(file) catch refusal {
    return toasts.show("{name} {reason_for(refusal)}", kind: :error)
  }

  // A file can arrive in the middle of anything. Stopping these two withdraws "Replace this icon?".
  start_icon.stop()
  filing.start_from.stop()
  gesture.cancel()
  mixing.keep_trial()
  @offers_made += 1
  overlay.show(:intake(Offer { id: @offers_made, file, name, picture: Frozen.of(picture) }))
}

// The header comes first, so that a huge file of another kind isn't loaded just to be refused.
fn read_picture(file: File) -> Bitmap {
  _ = png_file.read_header(await read_bytes(Files.slice(file, 0, png_file.header_bytes)))
  png_file.decode(await read_bytes(file))
}

fn read_bytes(file: File) -> List<u8> { await Files.read_bytes(file) else fail Refusal.unreadable }

fn reason_for(refusal: Refusal) -> Text {
  match refusal {
    :unreadable => "isn't a readable PNG."
    :too_large => "is too large: it's over {max_length.with_commas()} pixels wide or high."
  }
}

// If she'd rather keep her work, the dialog stays, so that the picture can go somewhere else.
pub action start_icon(made: Icon) {
  skip if running

  if await filing.replace_icon(made) { overlay.close() }
}

// This works out the change afresh, since another tab may have added colors or retouches.
pub fn bring_in(fitted: Fitted, limit: Limit) {
  if not workshop.catch_up() {
    return toasts.show("Another tab has replaced the icon, so choose again.", kind: :warning)
  }

  workshop.apply(importing.change(workshop.icon, fitted, limit))
  workshop.choose_side(fitted.side)
  overlay.close()
}
