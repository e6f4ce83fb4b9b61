// The page numbers and the tools that write them.
import icons { Icon }
import ../commands { run }
import ../game
import ../pen

const soaking_tip = "Writing on a panel also fills in the other side of its leaf"

pub view Tray() {
  last = game.format.page_count()

  <div class="tray">
    <div
      class="numbers"
      style.--per-row={if last > 16 { last / 2 } else { last }}
      role="group"
      aria-label="Page numbers"
    >
      for page in 1..=last {
        place = game.sheet.panel_of(page)
        <button
          class="plain number-tile"
          class.placed={place is not none}
          class.here={place == pen.cursor}
          aria-label="Write {page}"
          disabled={not game.sheet.is_loose(page)}
          on.click={run(:write(page))}
        >
          "{page}"
        </button>
      }
    </div>
    <div class="tools">
      <button on.click={run(:turn)}><Icon name={icons.rotate_cw}/>"Turn"</button>
      <button on.click={run(:erase)}><Icon name={icons.eraser}/>"Erase"</button>
      <button
        class="icon"
        aria-label="Undo"
        data-tip="Undo"
        disabled={not game.can_undo}
        on.click={run(:undo)}
      >
        <Icon name={icons.undo_2}/>
      </button>
      <button
        class="icon"
        aria-label="Redo"
        data-tip="Redo"
        disabled={not game.can_redo}
        on.click={run(:redo)}
      >
        <Icon name={icons.redo_2}/>
      </button>
      // The pointer finds the label's tip, and the keyboard finds the switch's.
      <label data-tip={soaking_tip}>
        <input
          type="checkbox"
          role="switch"
          data-tip={soaking_tip}
          checked={game.soaks_through}
          on.change={run(:set_soaking(checked))}
        />
        "Ink soaks through"
      </label>
    </div>
  </div>
}
