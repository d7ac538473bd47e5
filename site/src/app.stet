import widgets/dialog
import widgets/toasts
import widgets/tooltips
import ./state/overlay
import ./views/commands
import ./views/compare_dialog { CompareDialog }
import ./views/export_dialog { ExportDialog }
import ./views/flaw_list { FlawList }
import ./views/help_dialog { HelpDialog }
import ./views/previews { Previews }
import ./views/stage { Stage }
import ./views/swatches { Swatches }
import ./views/toolbox { Toolbox }
import ./views/top_bar { TopBar }

view Page() {
  <div class="workshop" on.keydown={commands.press(event)}>
    <TopBar/>
    <aside class="tools" aria-label="Tools and colors">
      <Toolbox/>
      <Swatches/>
    </aside>
    <Stage/>
    <aside class="checks" aria-label="Checks">
      <Previews/>
      <FlawList/>
    </aside>
    match overlay.current {
      some(:export) => <ExportDialog on.close={overlay.close()}/>
      some(:compare) => <CompareDialog on.close={overlay.close()}/>
      some(:help) => <HelpDialog on.close={overlay.close()}/>
      none => {}
    }
    <dialog.ConfirmDialog/>
    <toasts.ToastList/>
    <tooltips.Tooltips/>
  </div>
}
