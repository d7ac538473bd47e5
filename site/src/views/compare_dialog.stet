// One of the smaller sizes at each stage, beside what plain shrinking would give.
import widgets/dialog
import ../rules/blur
import ../state/shown
import ../state/workshop
import ./dialog_title { DialogTitle }
import ./picture { Layers }
import ../rules/svg

pub view CompareDialog(on.close) {
  live blurred = blur.shrink(workshop.icon.large, workshop.side, workshop.icon.palette)
  live released = workshop.icon.after(some(:release(workshop.side, shown.current.retouched)))
  live derived = svg.layers(@released.version(workshop.side), @released.palette)

  <dialog.Dialog class="roomy" aria-label="Compare" on.close={on.close()}>
    <DialogTitle title="Three ways to {workshop.side} px" on.close={on.close()}/>
    <div class="ways">
      <Way id="blurred" title="Simply shrunk">
        for cell, color in @blurred {
          <rect x={cell.x} y={cell.y} width="1" height="1" fill="{color}"/>
        }
      </Way>
      <Way id="derived" title="Derived"><Layers layers={@derived}/></Way>
      <Way id="retouched" title="With your retouches"><Layers layers={shown.current.layers}/></Way>
    </div>
  </dialog.Dialog>
}

// The picture is drawn enlarged, and again at its real size.
view Way(title: Str, children: view(), ...figure) {
  side = workshop.side
  <figure ...>
    <svg class="enlarged" viewBox="0 0 {side} {side}" role="img" aria-label={title}>children()</svg>
    <figcaption>
      <svg viewBox="0 0 {side} {side}" width={side} height={side} aria-hidden="true">
        children()
      </svg>
      {title}
    </figcaption>
  </figure>
}
