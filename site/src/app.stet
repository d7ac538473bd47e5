import ./views/previews { Previews }
import ./views/stage { Stage }

view Page() {
  <div class="workshop">
    <Stage/>
    <aside class="checks" aria-label="Checks">
      <Previews/>
    </aside>
  </div>
}
