// The page numbers and the tools that write them.
import icons { Icon }
import ../commands { run }
import ../game
import ../pen

const soaking_tip = "Writing on a panel also fills in the other side of its leaf"
const pencil_tip = "Shows the pages that follow from the ink and the folds"

pub view Tray() {
  last = game.format.page_count()

  <div class="tray">
    <div
      class="numbers"
      style.--per-row={if last > 16 { last / 2 } else { last }}
      role="group"
      aria-label="Page numbers"
    >
      for page in 1..=last {
        place = game.sheet.panel_of(page)
        <button
          class="plain number-tile"
          class.placed={place is not none}
          class.here={place == pen.cursor}
          aria-label="Write {page}"
          disabled={not game.sheet.is_loose(page)}
          on.click={run(:write(page))}
        >
          "{page}"
        </button>
      }
    </div>
    <div class="tools">
      <button on.click={run(:turn)}><Icon name={icons.rotate_cw}/>"Turn"</button>
      <button on.click={run(:erase)}><Icon name={icons.eraser}/>"Erase"</button>
      <button
        class="icon"
        aria-label="Undo"
        data-tip="Undo"
        disabled={not game.can_undo}
        on.click={run(:undo)}
      >
        <Icon name={icons.undo_2}/>
      </button>
      <button
        class="icon"
        aria-label="Redo"
        data-tip="Redo"
        disabled={not game.can_redo}
        on.click={run(:redo)}
      >
        <Icon name={icons.redo_2}/>
      </button>
      <div class="aids">
        <Switch
          label="Ink soaks through"
          tip={soaking_tip}
          is_on={game.soaks_through}
          on.switch={run(:set_soaking(value))}
        />
        <Switch
          label="Pencil"
          tip={pencil_tip}
          is_on={game.shows_pencil}
          on.switch={run(:switch_pencil)}
        />
        <button disabled={game.pencil.pages.is_empty()} on.click={run(:ink_in)}>
          "Ink them in"
        </button>
      </div>
    </div>
  </div>
}

// The pointer finds the label's tip, and the keyboard finds the switch's.
view Switch(label: Str, tip: Str, is_on: Bool, on.switch: Bool) {
  <label data-tip={tip}>
    <input
      type="checkbox"
      role="switch"
      data-tip={tip}
      checked={is_on}
      on.change={on.switch(checked)}
    />
    {label}
  </label>
}
