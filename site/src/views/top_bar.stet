import icons { Icon }
import widgets/menus
import ../rules/icon { large_sides }
import ../rules/samples { Sample }
import ../state/workshop

pub view TopBar() {
  <header class="top-bar">
    <h1><img src="/logo.svg" alt=""/><span>"Pixel Icon Workshop"</span></h1>
    <FileMenu/>
    <div class="actions">
      <button
        class="ghost icon"
        aria-label="Undo"
        data-tip="Undo"
        disabled={not workshop.can_undo}
        on.click={workshop.undo_step()}
      >
        <Icon name={icons.undo_2}/>
      </button>
      <button
        class="ghost icon"
        aria-label="Redo"
        data-tip="Redo"
        disabled={not workshop.can_redo}
        on.click={workshop.redo_step()}
      >
        <Icon name={icons.redo_2}/>
      </button>
    </div>
  </header>
}

view FileMenu() {
  <menus.Menu class="ghost">
    view label() { "File" <Icon name={icons.chevron_down}/> }
    for side in large_sides {
      <menus.MenuItem on.click={workshop.open(icon.Icon.blank("Untitled", side))}>
        "New {side} × {side} icon"
      </menus.MenuItem>
    }
    <hr/>
    for sample in Sample.all {
      <menus.MenuItem on.click={workshop.open(sample.icon())}>
        "Example: {sample.title}"
      </menus.MenuItem>
    }
  </menus.Menu>
}
