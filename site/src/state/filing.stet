// Starting, opening and saving icons.
import json
import widgets/dialog
import widgets/toasts
import ../rules/icon { Icon }
import ../rules/icon_file { file_stem }
import ../rules/samples { Sample }
import ./workshop

// The fullest icon takes under a fifth of this.
const max_file_bytes = 1_000_000

pub action start_from(other: Icon) {
  skip if running

  _ = await replace_icon(other)
}

// Undo doesn't outlast a reload, so this asks before it replaces anyone's work. It returns false if
// the answer is no.
pub fn replace_icon(other: Icon) -> Bool {
  _ = workshop.catch_up()
  detail = "The browser keeps one icon. To keep this one too, cancel and save it as a file first."
  may_replace = is_untouched(workshop.icon)
    or await dialog.confirm("Replace this icon?", detail: detail, accept: "Replace")
  if may_replace { workshop.open(other) }
  may_replace
}

fn is_untouched(icon: Icon) -> Bool {
  icon == Icon.blank(icon.name, icon.large.side) or Sample.all.any(it => it.icon() == icon)
}

pub action open_file(file: File) {
  restart if running

  text = if Files.size(file) <= max_file_bytes { await Files.read_text(file) } else { none }
  match json.try_decode<Icon>(text else "") {
    some(opened) => start_from(opened)
    none => toasts.show("{Files.name(file)} isn't an icon saved by this page.", kind: :error)
  }
}

pub fn save_file() {
  download(file_name(".icon.json"), "application/json", json.encode(workshop.icon))
}

// Each file is named after the icon.
pub fn file_name(ending: Str) -> Text { file_stem(workshop.icon.name) + ending }

pub fn download(name: Str, content_type: Str, body: [u8]) {
  Files.download(Files.from_bytes(name, content_type, body))
}
