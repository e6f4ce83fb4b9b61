// Two tabs take turns on three quartos, while the storage fills up and gets room again at random.
import json
import test_tabs { BrowserTab, open_tab }
import ./player { drawn_on, enter_number, save_key, sheet_name, write_on }
import ./rules/shelf { SheetId, Shelf, read_number }

with test_tabs

type Quarto = u32 where 1 <= it <= 3
type Written = Int where it is 2 | 4 | 8
type Deed = open(Quarto) | write(Written) | start_over | reload
data Turn { is_second_tab: Bool, has_room: Bool, deed: Deed }
type Turns = List<Turn> where it.size <= 14

// The model knows a quarto by the page on its front A, or 0. For each one that a tab couldn't save,
// it keeps what was saved at the time, and what the tab has.
type Unsaved = Map<u32, (Int, Int)>

test "whenever storage is full, a step with room saves a tab's work and spoils no other's" (
  turns: Turns,
) {
  set_time_limit(120s)
  tabs = [open_tab("/"), open_tab("/")]
  var saved = [0, 0, 0], unsaved = [Unsaved(), Unsaved()]
  for turn in turns {
    tab = tabs[Int(turn.is_second_tab)]
    edit own = unsaved[Int(turn.is_second_tab)]
    if turn.deed == :reload {
      tab.reload()
      own.clear()
      continue
    }

    (number, seen) = on_show(tab)
    page = match turn.deed {
      :write(written) => written
      else => 0
    }

    // That would change nothing, so it isn't a step.
    if turn.deed is not :open(_) and page == seen { continue }
    tab.set_storage_full(not turn.has_room)
    text = tab.stored(:local, save_key)
    match turn.deed {
      :open(chosen) => enter_number(tab, "{chosen}")
      :write(_) => write_on(tab, "front A", page)
      else => tab.click("Start over")
    }

    // If both changed a sheet, the saved work wins, and a press on work that's out of date is
    // dropped.
    own.retain((it, kept) => kept.0 == saved[it - 1] and kept.1 != kept.0)
    if turn.deed is not :open(_) and seen == (own.get(number)?.1 else saved[number - 1]) {
      own[number] = (saved[number - 1], page)
    }

    // A save that takes less room may fit in full storage.
    if turn.has_room or tab.stored(:local, save_key) != text {
      for it, kept in own { saved[it - 1] = kept.1 }
      own.clear()
    }

    shown = if turn.deed is :open(chosen) { u32(chosen) } else { number }
    expect on_show(tab) == (shown, own.get(shown)?.1 else saved[shown - 1])
    expect saved_pages(tab) == saved
  }
}

// The open quarto's number, and the page on its front A.
fn on_show(tab: BrowserTab) -> (u32, Int) {
  number = read_number(sheet_name(tab).replace("Quarto no. ", "")) else panic("a quarto is open")
  (number, drawn_on(tab, "front A").replace("v", "").to_int() else 0)
}

fn saved_pages(tab: BrowserTab) -> List<Int> {
  shelf = json.try_decode<Shelf>(tab.stored(:local, save_key) else "") else Shelf {}
  [u32(1), 2, 3].map(number => {
    shelf.work_on(SheetId { format: :quarto, number }).marks.first()?.page else 0
  })
}
