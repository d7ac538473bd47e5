import widgets/dialog
import widgets/toasts
import widgets/tooltips
import ./views/flaw_list { FlawList }
import ./views/previews { Previews }
import ./views/stage { Stage }
import ./views/swatches { Swatches }
import ./views/toolbox { Toolbox }
import ./views/top_bar { TopBar }

view Page() {
  <div class="workshop">
    <TopBar/>
    <aside class="tools" aria-label="Tools and colors">
      <Toolbox/>
      <Swatches/>
    </aside>
    <Stage/>
    <aside class="checks" aria-label="Checks">
      <Previews/>
      <FlawList/>
    </aside>
    <dialog.ConfirmDialog/>
    <toasts.ToastList/>
    <tooltips.Tooltips/>
  </div>
}
