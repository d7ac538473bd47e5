import icons { Icon }
import extra/code_view
import widgets/dialog
import widgets/tabs
import ../rules/bitmap { Bitmap, Zoom, zooms }
import ../rules/grid { Side, clear }
import ../rules/ico_file
import ../rules/icon_file { file_stem }
import ../rules/png_file
import ../rules/svg { Markup }
import ../state/filing
import ../state/shown { Version }
import ../state/workshop
import ./dialog_title { DialogTitle }
import ./picture { Picture }

table Format | label: Str | title: Str {
  svg        | "SVG"      | "Export as vector rectangles"
  png        | "PNG"      | "Export as pixels"
  ico        | "ICO"      | "Export as a favicon"
}

var format = Format.svg
var markup = Markup.rects
var zoom: Zoom = 1

fn file_name(ending: Str) -> Text { file_stem(workshop.icon.name) + ending }

fn svg_text(version: Version) -> Text { svg.document(version.grid, shown.icon.palette, @markup) }

fn svg_ending(version: Version) -> Text { "-{version.side}.svg" }

fn png_ending(version: Version) -> Text {
  if @zoom == 1 { "-{version.side}.png" } else { "-{version.side}@{@zoom}x.png" }
}

fn download(version: Version) {
  if @format == :png {
    picture = Bitmap.of(version.grid, shown.icon.palette, @zoom)
    filing.download(png_ending(version), "image/png", png_file.encode(picture))
  } else {
    filing.download(svg_ending(version), "image/svg+xml", svg_text(version))
  }
}

fn download_ico() {
  filing.download(".ico", "image/x-icon", ico_file.encode(shown.icon))
}

// It loads once the page is idle, since the compressor and the code view would slow the first
// visit.
pub lazy view ExportDialog(on.close) {
  var chosen: Side = workshop.side
  live version: Version = shown.versions.first_where(it => it.side == @chosen) else shown.current
  live is_ico = @format == :ico

  <dialog.Dialog class="roomy" aria-label="Export" on.close={on.close()}>
    <DialogTitle title={@format.title} on.close={on.close()}/>
    <div class="segmented" role="group" aria-label="Format">
      for choice in Format.all {
        <button aria-pressed={@format == choice} on.click={@format = choice}>{choice.label}</button>
      }
    </div>
    if @is_ico {
      <AsIco/>
    } else {
      <tabs.Tabs
        id="exports"
        aria-label="Size to export"
        items={workshop.icon.sides()}
        selected={@version.side}
        on.select={@chosen = value}
      >
        view label(side) { "{side} × {side}" }
      </tabs.Tabs>
      <tabs.Panel id="exports" class="halves">
        if @format == :png { <AsPng version={@version}/> } else { <AsSvg version={@version}/> }
      </tabs.Panel>
    }
    <footer>
      if not @is_ico {
        <button on.click={for each in shown.versions { download(each) }}>
          "Download every size"
        </button>
      }
      <button
        class="primary"
        autofocus
        on.click={if @is_ico { download_ico() } else { download(@version) }}
      >
        <Icon name={icons.download}/>
        if @is_ico { "Download ICO" } else { "Download {@version.side} px" }
      </button>
    </footer>
  </dialog.Dialog>
}

view AsIco() {
  <div class="mount">
    for version in shown.versions {
      <Picture version={version} width={version.side}/>
    }
  </div>
  <p>
    <strong>{file_name(".ico")}</strong>
    " holds every size: {shown.versions.map(it => "{it.side}").join(", ")} px."
  </p>
}

view AsPng(version: Version) {
  length = version.side * @zoom

  <div class="mount"><Picture version={version} width={length}/></div>
  <div class="source">
    <div class="segmented" role="group" aria-label="Scale">
      for choice in zooms {
        <button class="small" aria-pressed={@zoom == choice} on.click={@zoom = choice}>
          "{choice}×"
        </button>
      }
    </div>
    <p><strong>{file_name(png_ending(version))}</strong> " is {length} pixels square."</p>
  </div>
}

view AsSvg(version: Version) {
  live text = svg_text(version)

  <Cuts version={version} bytes={@text.size}/>
  <div class="source">
    <div class="segmented" role="group" aria-label="Markup">
      for choice in Markup.all {
        <button class="small" aria-pressed={@markup == choice} on.click={@markup = choice}>
          {choice.label}
        </button>
      }
    </div>
    <code_view.Code
      text={@text}
      language="xml"
      title={file_name(svg_ending(version))}
      line_numbers={false}
      wrap={true}
    />
  </div>
}

// The rectangles with gaps between them, to show how the icon was cut up.
view Cuts(version: Version, bytes: Int) {
  rects = version.layers.sum(layer => layer.rects.size)
  pixels = version.grid.points().count(point => version.grid.at(point) != clear)

  <figure>
    <svg
      viewBox="0 0 {version.side} {version.side}"
      role="img"
      aria-label="The rectangles, drawn apart"
    >
      for layer in version.layers {
        <path fill="{layer.color.css()}" d={svg.path(layer.rects)}/>
      }
    </svg>
    <figcaption>
      if pixels == 0 {
        "Nothing is drawn at this size yet."
      } else {
        "{pixels.with_noun("pixel", "pixels")} in {rects.with_noun("rectangle", "rectangles")}, "
        "{bytes.with_commas()} bytes"
      }
    </figcaption>
  </figure>
}
