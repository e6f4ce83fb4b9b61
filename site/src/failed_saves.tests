// Playing on while the browser's storage is full, and saving once there's room.
import json
import test_tabs { BrowserTab, css, open_tab }
import ./player {
  bind_by_hints, bind_first_quarto, click_each, drawn_on, enter_number, listed, open_size,
  open_work, save_key, sheet_name, write_on,
}
import ./rules/sheet_id { SheetId, read_number }
import ./rules/shelf { Shelf }

with test_tabs

test "play goes on while nothing can be saved, and is all saved once it can be" {
  tab = open_tab("/")
  write_on(tab, "front A", 4)
  tab.set_storage_full(true)
  write_on(tab, "front C", 1)
  write_on(tab, "front D", 8)
  expect tab.texts(css(".board .page")) == ["4", "5", "1", "8"]
  tab.set_storage_full(false)
  write_on(tab, "back B", 6)
  tab.reload()
  expect tab.texts(css(".board .page")) == ["4", "5", "1", "8", "6"]
}

// Both tabs have octavo no. 3 open. The first has a 7 on back E that it couldn't save, and there's
// room again.
fn fail_one_save() -> (BrowserTab, BrowserTab) {
  (first, second) = (open_work(:octavo, number: 3), open_tab("/"))
  first.set_storage_full(true)
  write_on(first, "back E", 7)
  first.click("Dismiss")
  first.set_storage_full(false)
  (first, second)
}

test "work that couldn't be saved is saved by the next step, beside what another tab has saved" {
  (first, second) = fail_one_save()
  open_size(second, "Sexto")
  write_on(second, "front A", 2)
  second.close()
  if sheet_name(first) != "Octavo no. 3" { open_size(first, "Octavo") }
  write_on(first, "front G", 4)
  first.reload()
  expect drawn_on(first, "back E") == "7" and drawn_on(first, "front G") == "4"
  open_size(first, "Sexto")
  expect drawn_on(first, "front A") == "2"
}

test "work that couldn't be saved gives way to another tab's on the same sheet, and saving goes on" {
  (first, second) = fail_one_save()
  write_on(second, "front A", 5)
  first.click("Turn over")
  expect first.is_disabled("Undo")
  if each(false, true) { first.reload() }
  for tab in [first, second] { expect tab.texts(css(".board .page")) == ["5", "8", "3"] }
  write_on(first, "front G", 4)
  first.reload()
  expect first.texts(css(".board .page")) == ["5", "8", "4", "3"]
}

test "a book that's bound after a failed save and another tab's press comes back bound" {
  (first, second) = fail_one_save()
  open_size(second, "Sexto")
  second.close()
  bind_by_hints(first)
  first.reload()
  expect first.texts(css(".bench h2")) == ["Octavo no. 3", "Your book"]
  expect first.texts(css("[role=tab] small"))[2] == "★ 16 pages"
}

test "any change saves the work that's waiting, and so does writing the same page again" {
  (first, second) = fail_one_save()
  open_size(second, "Sexto")
  first.click(each("Write 7", "Pencil", "Another sheet", css("[role=tab] span", text: "Quarto")))
  open_size(second, "Octavo")
  expect listed(second) == ["3 begun"]
}

test "a tab that couldn't save stays on its sheet as it catches up, whether or not there's room" {
  (first, second) = fail_one_save()
  open_size(second, "Sexto")
  first.set_storage_full(each(false, true))
  first.click("Pencil")
  expect sheet_name(first) == "Octavo no. 3" and drawn_on(first, "back E") == "7"
}

test "a star, the switches and each size's open sheet are kept from both tabs after a failed save" {
  (first, second) = (open_tab("/"), open_tab("/"))
  first.set_storage_full(true)
  bind_first_quarto(first)
  click_each(first, ["Another sheet", "Pencil"])
  first.set_storage_full(false)
  open_size(second, "Sexto")
  click_each(second, ["Another sheet", "Ink soaks through"])
  first.click("Turn over")
  first.reload()
  expect sheet_name(first) == "Quarto no. 2" and listed(first) == ["1 bound", "2 begun"]
  expect first.texts(css("[role=tab] small"))[0] == "★ 8 pages"
  expect first.is_checked("Pencil") and first.is_checked("Ink soaks through")
  open_size(first, "Sexto")
  expect sheet_name(first) == "Sexto no. 2"
}

test "work that couldn't be saved can still be undone once it's saved beside another tab's" {
  (first, second) = fail_one_save()
  open_size(second, "Sexto")
  write_on(first, "front G", 4)
  for _ in 0..2 { first.click("Undo") }
  expect second.texts(css(".board .page")) == ["8", "3"] and first.is_disabled("Undo")
}

test "if room is made by wiping the save, the next step saves all that the tab has" {
  tab = open_tab("/")
  write_on(tab, "front A", 4)
  tab.set_storage_full(true)
  write_on(tab, "front C", 1)
  tab.set_storage_full(false)
  tab.store(:local, save_key, each(none, some("torn")), is_heard: each(true, false))
  write_on(tab, "front D", 8)
  tab.reload()
  expect tab.texts(css(".board .page")) == ["4", "5", "1", "8"]
}

// Two tabs take turns on three quartos, while the storage fills up and gets room again at random.
type Quarto = u32 where 1 <= it <= 3
type Written = Int where it is 2 | 4 | 8
type Deed = open(Quarto) | write(Written) | start_over | reload
data Turn { is_second_tab: Bool, has_room: Bool, deed: Deed }
type Turns = List<Turn> where it.size <= 14

// The model knows a quarto by the page on its front A, or 0. For each one that a tab couldn't save,
// it keeps what was saved at the time, and what the tab has.
type Unsaved = Map<u32, (Int, Int)>

test "whenever storage is full, a step with room saves a tab's work and spoils no other's" (
  turns: Turns,
) {
  set_time_limit(120s)
  tabs = [open_tab("/"), open_tab("/")]
  var saved = [0, 0, 0], unsaved = [Unsaved(), Unsaved()]
  for turn in turns {
    tab = tabs[Int(turn.is_second_tab)]
    edit own = unsaved[Int(turn.is_second_tab)]
    if turn.deed == :reload {
      tab.reload()
      own.clear()
      continue
    }

    (number, seen) = on_show(tab)
    page = match turn.deed {
      :write(written) => written
      else => 0
    }

    // That would change nothing, so it isn't a step.
    if turn.deed is not :open(_) and page == seen { continue }
    tab.set_storage_full(not turn.has_room)
    text = tab.stored(:local, save_key)
    match turn.deed {
      :open(chosen) => enter_number(tab, "{chosen}")
      :write(_) => write_on(tab, "front A", page)
      else => tab.click("Start over")
    }

    // If both changed a sheet, the saved work wins, and a press on work that's out of date is
    // dropped.
    own.retain((it, kept) => kept.0 == saved[it - 1] and kept.1 != kept.0)
    if turn.deed is not :open(_) and seen == (own.get(number)?.1 else saved[number - 1]) {
      own[number] = (saved[number - 1], page)
    }

    // A save that takes less room may fit in full storage.
    if turn.has_room or tab.stored(:local, save_key) != text {
      for it, kept in own { saved[it - 1] = kept.1 }
      own.clear()
    }

    shown = if turn.deed is :open(chosen) { u32(chosen) } else { number }
    expect on_show(tab) == (shown, own.get(shown)?.1 else saved[shown - 1])
    expect saved_pages(tab) == saved
  }
}

// The open quarto's number, and the page on its front A.
fn on_show(tab: BrowserTab) -> (u32, Int) {
  number = read_number(sheet_name(tab).replace("Quarto no. ", "")) else panic("a quarto is open")
  (number, drawn_on(tab, "front A").replace("v", "").to_int() else 0)
}

fn saved_pages(tab: BrowserTab) -> List<Int> {
  shelf = json.try_decode<Shelf>(tab.stored(:local, save_key) else "") else Shelf {}
  [u32(1), 2, 3].map(number => {
    shelf.work_on(SheetId { format: :quarto, number }).marks.first()?.page else 0
  })
}
