import icons { Icon }
import uploads
import widgets/menus
import ../rules/icon { large_sides }
import ../rules/samples { Sample }
import ../state/filing
import ../state/intake
import ../state/overlay
import ../state/workshop
import ./commands

pub view TopBar() {
  <header class="top-bar">
    <h1><img src="/logo.svg" alt=""/><span>"Pixel Icon Workshop"</span></h1>
    <NewMenu/>
    <uploads.FileButton
      class="ghost icon"
      aria-label="Open a saved file"
      data-tip="Open a saved file"
      accept=".json"
      multiple={false}
      on.files={for file in value { filing.open_file(file) }}
    >
      <Icon name={icons.folder_open}/>
    </uploads.FileButton>
    <button
      class="ghost icon"
      aria-label="Save as a file"
      data-tip="Save as a file"
      on.click={filing.save_file()}
    >
      <Icon name={icons.save}/>
    </button>
    <NameField/>
    <div class="actions">
      <button
        class="ghost icon"
        aria-label="Undo"
        data-tip="Undo"
        disabled={not workshop.can_undo}
        on.click={commands.run(:undo)}
      >
        <Icon name={icons.undo_2}/>
      </button>
      <button
        class="ghost icon"
        aria-label="Redo"
        data-tip="Redo"
        disabled={not workshop.can_redo}
        on.click={commands.run(:redo)}
      >
        <Icon name={icons.redo_2}/>
      </button>
      <button class="ghost icon" aria-label="Help" data-tip="Help" on.click={overlay.show(:help)}>
        <Icon name={icons.circle_question_mark}/>
      </button>
    </div>
    <div class="transfers">
      <uploads.FileButton
        accept=".png,image/png"
        multiple={false}
        on.files={for file in value { intake.open_file(file) }}
      >
        "Import"
      </uploads.FileButton>
      <button class="primary" on.click={overlay.show(:export)}>"Export"</button>
    </div>
  </header>
}

// A name is one step to undo, so it isn't saved until the field or the page is left.
view NameField() {
  var typed: Text? = none

  fn keep_typed() {
    if @typed.take() is some(name) { workshop.rename(name) }
  }

  task keep_on_leaving {
    loop {
      await workshop.wait_for_leaving()
      keep_typed()
    }
  }

  <input
    class="name"
    aria-label="Name"
    placeholder="Name"
    maxlength="60"
    value={@typed else workshop.icon.name}
    on.input={@typed = value}
    on.change={keep_typed()}
    on.blur={keep_typed()}
  />
}

view NewMenu() {
  <menus.Menu class="ghost">
    view label() { "New" <Icon name={icons.chevron_down}/> }
    for side in large_sides {
      <menus.MenuItem on.click={filing.start_from(icon.Icon.blank("Untitled", side))}>
        "Blank, {side} × {side}"
      </menus.MenuItem>
    }
    <hr/>
    for sample in Sample.all {
      <menus.MenuItem on.click={filing.start_from(sample.icon())}>
        "Example: {sample.title}"
      </menus.MenuItem>
    }
  </menus.Menu>
}
