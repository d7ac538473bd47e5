import icons { Icon }
import extra/code_view
import widgets/dialog
import widgets/tabs
import ../rules/grid { Side, clear }
import ../rules/icon_file { file_stem }
import ../rules/svg { Markup }
import ../state/filing
import ../state/shown { Version }
import ../state/workshop
import ./dialog_title { DialogTitle }

var markup = Markup.rects

fn svg_text(version: Version) -> Text { svg.document(version.grid, shown.icon.palette, @markup) }

fn file_ending(version: Version) -> Text { "-{version.side}.svg" }

fn download(version: Version) {
  filing.download(file_ending(version), "image/svg+xml", svg_text(version))
}

pub view ExportDialog(on.close) {
  var chosen: Side = workshop.side
  live version: Version = shown.versions.first_where(it => it.side == @chosen) else shown.current
  live text = svg_text(@version)

  <dialog.Dialog class="roomy" aria-label="Export" on.close={on.close()}>
    <DialogTitle title="Export as vector rectangles" on.close={on.close()}/>
    <tabs.Tabs
      id="exports"
      aria-label="Size to export"
      items={workshop.icon.sides()}
      selected={@version.side}
      on.select={@chosen = value}
    >
      view label(side) { "{side} × {side}" }
    </tabs.Tabs>
    <tabs.Panel id="exports" class="halves">
      <Cuts version={@version} bytes={@text.size}/>
      <div class="source">
        <div class="segmented" role="group" aria-label="Markup">
          for choice in Markup.all {
            <button class="small" aria-pressed={@markup == choice} on.click={@markup = choice}>
              {choice.label}
            </button>
          }
        </div>
        <code_view.Code
          text={@text}
          language="xml"
          title={file_stem(workshop.icon.name) + file_ending(@version)}
          line_numbers={false}
          wrap={true}
        />
      </div>
    </tabs.Panel>
    <footer>
      <button on.click={for each in shown.versions { download(each) }}>
        "Download every size"
      </button>
      <button class="primary" autofocus on.click={download(@version)}>
        <Icon name={icons.download}/>
        "Download {@version.side} px"
      </button>
    </footer>
  </dialog.Dialog>
}

// The rectangles with gaps between them, to show how the icon was cut up.
view Cuts(version: Version, bytes: Int) {
  rects = version.layers.sum(layer => layer.rects.size)
  pixels = version.grid.points().count(point => version.grid.at(point) != clear)

  <figure>
    <svg
      viewBox="0 0 {version.side} {version.side}"
      role="img"
      aria-label="The rectangles, drawn apart"
    >
      for layer in version.layers {
        <path fill="{layer.color.css()}" d={svg.path(layer.rects)}/>
      }
    </svg>
    <figcaption>
      if pixels == 0 {
        "Nothing is drawn at this size yet."
      } else {
        "{pixels.with_noun("pixel", "pixels")} in {rects.with_noun("rectangle", "rectangles")}, "
        "{bytes.with_commas()} bytes"
      }
    </figcaption>
  </figure>
}
