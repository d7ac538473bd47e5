// Every size as it will really be seen, on a light and a dark background.
import ../state/shown
import ./picture { Picture }

pub view Previews() {
  var zoom = 1

  <section aria-label="Preview">
    <header>
      <h2>"Preview"</h2>
      <div class="segmented" role="group" aria-label="Zoom">
        for choice in [1, 2] {
          <button class="small" aria-pressed={@zoom == choice} on.click={@zoom = choice}>
            "{choice}×"
          </button>
        }
      </div>
    </header>
    <Backdrop is_dark={false} zoom={@zoom}/>
    <Backdrop is_dark={true} zoom={@zoom}/>
  </section>
}

view Backdrop(is_dark: Bool, zoom: Int) {
  <div
    class={if is_dark { "backdrop night" } else { "backdrop day" }}
    role="img"
    aria-label="Every size on a {if is_dark { "dark" } else { "light" }} background"
  >
    for version in shown.versions {
      <figure>
        <Picture version={version} width={version.side * zoom}/>
        <figcaption>"{version.side}"</figcaption>
      </figure>
    }
  </div>
}
