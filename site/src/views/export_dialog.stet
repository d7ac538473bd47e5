import icons { Icon }
import extra/code_view
import widgets/dialog
import widgets/tabs
import ../rules/bitmap { zooms }
import ../rules/grid { Side, clear }
import ../rules/svg { Markup }
import ../state/exports { Format }
import ../state/shown { Version }
import ../state/workshop
import ./dialog_title { DialogTitle }
import ./picture { Picture }

// It loads once the page is idle, since the compressor and the code view would slow the first
// visit.
pub lazy view ExportDialog(on.close) {
  var chosen: Side = workshop.side
  live version: Version = shown.versions.first_where(it => it.side == @chosen) else shown.current
  live is_ico = exports.format == :ico

  <dialog.Dialog class="roomy" aria-label="Export" on.close={on.close()}>
    <DialogTitle title={exports.format.title} on.close={on.close()}/>
    <div class="segmented" role="group" aria-label="Format">
      for choice in Format.all {
        <button aria-pressed={exports.format == choice} on.click={exports.choose_format(choice)}>
          {choice.label}
        </button>
      }
    </div>
    if @is_ico {
      <AsIco/>
    } else {
      <tabs.Tabs
        id="exports"
        aria-label="Size to export"
        items={workshop.icon.sides()}
        selected={@version.side}
        on.select={@chosen = value}
      >
        view label(side) { "{side} × {side}" }
      </tabs.Tabs>
      <tabs.Panel id="exports" class="halves">
        if exports.format == :png {
          <AsPng version={@version}/>
        } else {
          <AsSvg version={@version}/>
        }
      </tabs.Panel>
    }
    <footer>
      if not @is_ico {
        <button on.click={exports.download_every_size()}>"Download every size"</button>
      }
      <button
        class="primary"
        autofocus
        on.click={if @is_ico { exports.download_ico() } else { exports.download(@version) }}
      >
        <Icon name={icons.download}/>
        if @is_ico { "Download ICO" } else { "Download {@version.side} px" }
      </button>
    </footer>
  </dialog.Dialog>
}

view AsIco() {
  <div class="mount">
    for version in shown.versions {
      <Picture version={version} width={version.side}/>
    }
  </div>
  <p>
    <strong>{exports.ico_name()}</strong>
    " holds every size: {shown.versions.map(it => "{it.side}").join(", ")} px."
  </p>
}

view AsPng(version: Version) {
  length = version.side * exports.zoom

  <div class="mount"><Picture version={version} width={length}/></div>
  <div class="source">
    <div class="segmented" role="group" aria-label="Scale">
      for choice in zooms {
        <button
          class="small"
          aria-pressed={exports.zoom == choice}
          on.click={exports.choose_zoom(choice)}
        >
          "{choice}×"
        </button>
      }
    </div>
    <p><strong>{exports.png_name(version)}</strong> " is {length} pixels square."</p>
  </div>
}

view AsSvg(version: Version) {
  live text = exports.svg_text(version)

  <Cuts version={version} bytes={@text.size}/>
  <div class="source">
    <div class="segmented" role="group" aria-label="Markup">
      for choice in Markup.all {
        <button
          class="small"
          aria-pressed={exports.markup == choice}
          on.click={exports.choose_markup(choice)}
        >
          {choice.label}
        </button>
      }
    </div>
    <code_view.Code
      text={@text}
      language="xml"
      title={exports.svg_name(version)}
      line_numbers={false}
      wrap={true}
    />
  </div>
}

// The rectangles with gaps between them, to show how the icon was cut up.
view Cuts(version: Version, bytes: Int) {
  rects = version.layers.sum(layer => layer.rects.size)
  pixels = version.grid.points().count(point => version.grid.at(point) != clear)

  <figure>
    <svg
      viewBox="0 0 {version.side} {version.side}"
      role="img"
      aria-label="The rectangles, drawn apart"
    >
      for layer in version.layers {
        <path fill="{layer.color.css()}" d={svg.path(layer.rects)}/>
      }
    </svg>
    <figcaption>
      if pixels == 0 {
        "Nothing is drawn at this size yet."
      } else {
        "{pixels.with_noun("pixel", "pixels")} in {rects.with_noun("rectangle", "rectangles")}, "
        "{bytes.with_commas()} bytes"
      }
    </figcaption>
  </figure>
}
