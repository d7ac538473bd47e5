// The kind of file that she exports, which lasts until a reload, and the downloads.
import ../rules/bitmap { Bitmap, Zoom }
import ../rules/ico_file
import ../rules/png_file
import ../rules/svg { Markup }
import ./filing
import ./shown { Version }

pub table Format | label: Str | title: Str {
  svg            | "SVG"      | "Export as vector rectangles"
  png            | "PNG"      | "Export as pixels"
  ico            | "ICO"      | "Export as a favicon"
}

pub var format = Format.svg
pub var markup = Markup.rects
pub var zoom: Zoom = 1

pub fn choose_format(format: Format) { @format = format }

pub fn choose_markup(markup: Markup) { @markup = markup }

pub fn choose_zoom(zoom: Zoom) { @zoom = zoom }

pub fn svg_text(version: Version) -> Text {
  svg.document(version.grid, shown.icon.palette, @markup)
}

pub fn svg_name(version: Version) -> Text { filing.file_name("-{version.side}.svg") }

pub fn png_name(version: Version) -> Text {
  filing.file_name(if @zoom == 1 { "-{version.side}.png" } else { "-{version.side}@{@zoom}x.png" })
}

pub fn ico_name() -> Text { filing.file_name(".ico") }

pub fn download(version: Version) {
  if @format == :png {
    picture = Bitmap.of(version.grid, shown.icon.palette, @zoom)
    filing.download(png_name(version), "image/png", png_file.encode(picture))
  } else {
    filing.download(svg_name(version), "image/svg+xml", svg_text(version))
  }
}

pub fn download_every_size() {
  for version in shown.versions { download(version) }
}

pub fn download_ico() {
  filing.download(ico_name(), "image/x-icon", ico_file.encode(shown.icon))
}
