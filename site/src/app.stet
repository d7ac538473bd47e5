import uploads
import widgets/dialog
import widgets/toasts
import widgets/tooltips
import ./rules/flaws
import ./rules/icon { Icon }
import ./rules/importing
import ./rules/palette { Palette }
import ./rules/stroke { Stroke }
import ./state/double_clicks
import ./state/filing
import ./state/gesture
import ./state/intake
import ./state/mixing
import ./state/overlay { Question }
import ./state/removal
import ./state/review
import ./state/workshop
import ./views/board { Board }
import ./views/commands
import ./views/compare_dialog { CompareDialog }
import ./views/export_dialog { ExportDialog }
import ./views/flaw_list { FlawList }
import ./views/help_dialog { HelpDialog }
import ./views/import_dialog { ImportDialog }
import ./views/previews { Previews }
import ./views/removal_dialog { RemovalDialog }
import ./views/retouch_bar { RetouchBar }
import ./views/stage { Stage }
import ./views/swatches { Swatches }
import ./views/toolbox { Toolbox }
import ./views/top_bar { TopBar }

// The saved icon only changes by a step, or by undoing or redoing one.
claim never uses Storage.set except [workshop.save_as_step, workshop.undo_step, workshop.redo_step]
claim never uses workshop.save_as_step except [workshop.apply, workshop.open]

spec fn may_replace_icon() -> Bool {
  filing.is_untouched returned true or dialog.confirm returned true
}

// A step is one change, or else another icon, which replaces nobody's work without a yes.
claim before workshop.open(_) { may_replace_icon() }

claim before workshop.save_as_step(next) {
  (any Icon.after(_, _) returned changed { identical(changed, next) }) or may_replace_icon()
}

// No handler makes up a change to pixels or colors. It passes on the one that a rule worked out.
claim before workshop.apply(change) {
  match change {
    :paint(_, _) => Stroke.change returned change or flaws.mending returned change
    :paint_with(_, _, _) => importing.change returned change
    :release(_, _) => Stroke.change returned change or Icon.full_release returned change
    :set_color(ink, _) =>
      Palette.free_ink returned some(ink) or mixing.end_trial returned some(change)
    :remove_swatch(_, _) => Question.change returned change
    :remove_unused_swatch(_) | :rename(_) => true
  }
}

// A step that depends on the icon is worked out after reading any other tab's work. For a stroke,
// an import or a new color that's only tested, since the page also calls their rules as it draws.
claim before flaws.mending(_, _) { workshop.catch_up returned true }
claim before Question.change(_) { workshop.catch_up called }
claim before filing.is_untouched(_) { workshop.catch_up called }

claim never uses workshop.apply except [
  gesture.finish,
  intake.bring_in,
  review.mend,
  workshop.release_all,
  workshop.rename,
  mixing.add_color,
  mixing.keep_trial,
  removal.begin,
  removal.accept,
]

// Undo and Redo act on the icon that's shown, so no color may still be on trial.
claim before workshop.undo_step() { mixing.keep_trial called }
claim before workshop.redo_step() { mixing.keep_trial called }

// Each way to paint, release or recolor belongs to one part of the page.
claim never uses gesture.finish except [Board]
claim never uses flaws.mending except [FlawList]
claim never uses Icon.full_release except [RetouchBar]
claim never uses intake.bring_in except [ImportDialog]
claim never uses Question.change except [RemovalDialog]
claim never uses mixing.try_color except [Swatches]

view Page() {
  <uploads.DropZone
    class="workshop"
    class.dragging={gesture.is_dragging}
    on.pointerup={double_clicks.remember_release(event)}
    on.keydown={commands.press(event)}
    on.files={if value.first() is some(file) { intake.open_file(file) }}
  >
    <TopBar/>
    <aside class="tools" aria-label="Tools and colors">
      <Toolbox/>
      <Swatches/>
    </aside>
    <Stage/>
    <aside class="checks" aria-label="Checks">
      <Previews/>
      <FlawList/>
    </aside>
    match overlay.current {
      some(:export) => <ExportDialog on.close={overlay.close()}/>
      some(:compare) => <CompareDialog on.close={overlay.close()}/>
      some(:help) => <HelpDialog on.close={overlay.close()}/>
      some(:intake(offer)) => <ImportDialog
        key={offer.id}
        offer={offer}
        on.close={overlay.close()}
      />
      some(:removal(question)) => <RemovalDialog question={question} on.close={overlay.close()}/>
      none => {}
    }
    <dialog.ConfirmDialog/>
    <toasts.ToastList/>
    <tooltips.Tooltips/>
  </uploads.DropZone>
}
