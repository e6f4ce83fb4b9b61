// The ways to go to a particular sheet of the size that's open.
import icons { Icon }
import widgets/menus
import ../commands { run }
import ../game
import ../rules/sheet_id { last_number, read_number }
import ./board { focus_sheet }

// A phone's number pad may have no Enter key, so there's a button too.
pub view NumberField() {
  var entered = ""

  <form
    class="number-field"
    on.submit={
      run(:enter_number(@entered))
      if read_number(@entered) is not none { focus_sheet() }
      @entered = ""
    }
  >
    <input
      aria-label="Sheet number, 1 to {last_number}"
      placeholder="Sheet no."
      inputmode="numeric"
      enterkeyhint="go"
      autocomplete="off"
      value={edit @entered}
    />
    <button class="ghost small">"Open"</button>
  </form>
}

// The sheets that have work. It's a menu, so that a long list takes no room from the puzzle.
pub view SheetList() {
  var is_on_button = false

  // Keys in the open menu stay there, so that taking back a digit doesn't erase a page. The div
  // itself gets the focus if the button is disabled while it has it.
  <div on.keydown={if not @is_on_button and not event.target_is_self { event.stop_propagation() }}>
    <menus.Menu
      class="ghost small"
      popup_class="sheet-list"
      popup_label="Sheets with work"
      disabled={not game.has_listed}
      on.focus={@is_on_button = true}
      on.blur={@is_on_button = false}
    >
      view label() { "Your sheets" <Icon name={icons.chevron_down}/> }
      <Rows/>
    </menus.Menu>
  </div>
}

// This is only drawn while the menu is open, since it has to deal each sheet. A row begins with its
// number, so that typing that finds it.
view Rows() {
  for it in game.listing {
    <menus.RadioItem checked={it.number == game.number} on.click={run(:open_sheet(it.number))}>
      <span class="sheet-number">"{it.number} "</span>
      <span class="progress" class.is-bound={it.is_bound}>
        if it.is_bound { "bound" } else { "begun" }
      </span>
    </menus.RadioItem>
  }
}
