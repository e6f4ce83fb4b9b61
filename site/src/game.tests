import json
import test_tabs { BrowserTab, css, open_tab, role, wait }
import ./player {
  bind_by_hints, bind_first_quarto, drawn_on, enter_number, fold, listed, open_listed, on_table,
  open_save, open_size, open_work, remark, save_key, sheet_name, write_on,
}
import ./rules/shelf { Shelf }

with test_tabs

// The page's first release saved this: a bound sexto, and two marks on a quarto.
const old_key = "loose-sheet"
const first_save: Str = embed "golden/first_release_save.json"

// And this: a 7 on back E of octavo no. 3, after a look at quarto no. 2.
const octavo_save: Str = embed "golden/first_release_octavo.json"

test "each size keeps its own work, through a reload" {
  tab = open_tab("/")
  write_on(tab, "front D", 8)
  open_size(tab, "Sexto")
  expect tab.is_disabled("Undo")
  write_on(tab, "front A", 2)
  tab.reload()
  expect drawn_on(tab, "front A") == "2" and drawn_on(tab, "front D") == ""
  open_size(tab, "Quarto")
  expect drawn_on(tab, "front A") == "" and drawn_on(tab, "front D") == "8v"
}

test "starting over can be undone" {
  tab = open_tab("/")
  write_on(tab, "front D", 8)
  tab.click("Start over")
  expect tab.texts(css(".bench h2")).has("Quarto no. 1 7 pages to place")
  tab.click("Undo")
  expect drawn_on(tab, "front D") == "8v" and drawn_on(tab, "front B") == "5"
}

test "taking another sheet isn't a step to undo" {
  tab = open_tab("/")
  write_on(tab, "front D", 8)
  tab.click("Another sheet")
  expect tab.is_disabled("Undo")
  tab.press("ctrl+z")
  expect tab.texts(css(".bench h2")).has("Quarto no. 2 7 pages to place")
}

test "a sheet's work is still saved once another is taken, and each size reopens where it was" {
  tab = open_tab("/")
  write_on(tab, "front D", 8)
  tab.click("Another sheet")
  open_size(tab, "Sexto")
  tab.reload()
  expect sheet_name(tab) == "Sexto no. 1"
  open_size(tab, "Quarto")
  expect sheet_name(tab) == "Quarto no. 2"
  enter_number(tab, "1")
  expect drawn_on(tab, "front D") == "8v"
}

test "starting over keeps the puzzle, and both it and another sheet begin clean and flat" {
  tab = open_tab("/")
  tab.click("Another sheet")
  tab.click("Hint")
  fold(tab, ["Show me", "Fold the top row down"])
  expect tab.texts(css(".bench h2")).has("Quarto no. 2 6 pages to place")
  (button, heading) = each(("Start over", "Quarto no. 2"), ("Another sheet", "Quarto no. 3"))
  fold(tab, [button])
  expect tab.texts(css(".bench h2")).has("{heading} 7 pages to place")
  expect on_table(tab) == ["A", "B", "C", "D"]
}

test "turning the sheet over twice leaves nothing to unfold" {
  tab = open_tab("/")
  fold(tab, ["Turn over", "Turn over"])
  expect on_table(tab) == ["A", "B", "C", "D"] and tab.is_disabled("Unfold")
}

test "two tabs work on one sheet, and neither can undo the other's work" {
  (first, second) = (open_tab("/"), open_tab("/"))
  write_on(first, "front A", 4)
  write_on(second, "front D", 8)
  expect drawn_on(first, "front D") == "8v" and drawn_on(second, "front A") == "4"
  expect first.is_disabled("Undo")
}

test "a save that can't be read gives a clean sheet" {
  tab = open_tab("/")
  tab.store(:local, each(save_key, old_key), "torn")
  tab.reload()
  expect tab.texts(css(".board .page")) == ["5"]
}

test "work that the first release saved is still on the same puzzles" {
  tab = open_save(old_key, first_save)
  expect remark(tab).starts_with("I’m me again! All 12 pages")
  expect tab.texts(css(".bench h2")) == ["Sexto no. 3", "Your book"]
  open_size(tab, "Quarto")
  expect ["front A", "front B", "back D"].map(name => drawn_on(tab, name)) == ["4", "5", "v"]
  expect tab.is_checked("Ink soaks through")
}

test "the first release's work outlasts a new save, which a tab of that release can't spoil" {
  tab = open_save(old_key, first_save)
  open_size(tab, "Quarto")
  write_on(tab, "front D", 8)
  expect tab.stored(:local, old_key) == first_save
  tab.store(:local, old_key, `{"format":"octavo"}`)
  tab.reload()

  // That save has the ink soaking through, which gives the 7.
  expect tab.texts(css(".board .page")) == ["4", "5", "8", "7"]
  open_size(tab, "Sexto")
  expect tab.texts(css(".bench h2")) == ["Sexto no. 3", "Your book"]
  expect tab.texts(css("[role=tab] small"))[1] == "★ 12 pages"
}

test "starting over can still be undone after a look at another size" {
  tab = open_tab("/")
  write_on(tab, "front D", 8)
  tab.click("Start over")
  open_size(tab, "Sexto")
  open_size(tab, "Quarto")
  tab.press("ctrl+z")
  expect drawn_on(tab, "front D") == "8v"
}

type Detour = work_on_sexto | undo_on_sexto | work_on_quarto | deal_octavo | switch_soaking

// Each detour is made in the player's own tab, or in a second one.
test "whatever is done away from a sheet, its steps can still be undone and redone" {
  set_time_limit(120s)
  (tab, second) = (open_tab("/"), open_tab("/"))
  write_on(tab, "front A", 4)
  write_on(tab, "front D", 8)
  tab.click("Undo")
  make_detour(if each(true, false) { tab } else { second }, each(Detour.all))
  open_size(tab, "Quarto")
  tab.press("ctrl+shift+z")
  expect tab.texts(css(".board .page")) == ["4", "5", "8"] and tab.is_disabled("Redo")
  for _ in 0..2 { tab.press("ctrl+z") }
  expect tab.texts(css(".board .page")) == ["5"] and tab.is_disabled("Undo")
}

fn make_detour(tab: BrowserTab, detour: Detour) {
  match detour {
    :work_on_sexto => {
      open_size(tab, "Sexto")
      write_on(tab, "front A", 2)
    }
    :undo_on_sexto => {
      make_detour(tab, :work_on_sexto)
      for _ in 0..2 { tab.press("ctrl+z") }
    }
    :work_on_quarto => {
      tab.click("Another sheet")
      write_on(tab, "back B", 5)
      enter_number(tab, "1")
    }
    :deal_octavo => {
      open_size(tab, "Octavo")
      tab.click("Another sheet")
    }
    :switch_soaking => tab.click("Ink soaks through")
  }
}

test "steps from before another tab changed the sheet can't be undone, even once there are more" {
  (tab, second) = (open_tab("/"), open_tab("/"))
  write_on(tab, "front A", 4)
  write_on(second, "front D", 8)
  open_size(tab, "Sexto")
  open_size(tab, "Quarto")
  write_on(tab, "back A", 3)
  for _ in 0..3 { tab.press("ctrl+z") }
  expect tab.texts(css(".board .page")) == ["4", "5", "8"]
}

// A tab that's frozen, or in the back/forward cache, doesn't hear what the others save.
test "a tab that has missed another's work catches up, and doesn't save over it" {
  (tab, elsewhere) = (open_tab("/"), open_tab("/", browser: "phone"))
  write_on(tab, "back A", 3)
  write_on(elsewhere, "front D", 8)
  if each(true, false) { open_size(elsewhere, "Sexto") }
  tab.store(:local, save_key, elsewhere.stored(:local, save_key), is_heard: false)
  tab.click(each("Write 4", "Undo", "Start over", "Turn over"))
  expect tab.texts(css(".board .page")) == ["5", "8"] and tab.is_disabled("Undo")
  tab.reload()
  expect tab.texts(css(".board .page")) == ["5", "8"]
}

test "play goes on while nothing can be saved, and is all saved once it can be" {
  tab = open_tab("/")
  write_on(tab, "front A", 4)
  tab.set_storage_full(true)
  write_on(tab, "front C", 1)
  write_on(tab, "front D", 8)
  expect tab.texts(css(".board .page")) == ["4", "5", "1", "8"]
  tab.set_storage_full(false)
  write_on(tab, "back B", 6)
  tab.reload()
  expect tab.texts(css(".board .page")) == ["4", "5", "1", "8", "6"]
}

// Both tabs have octavo no. 3 open. The first has a 7 on back E that it couldn't save, and there's
// room again.
fn fail_one_save() -> (BrowserTab, BrowserTab) {
  (first, second) = (open_work(:octavo, number: 3), open_tab("/"))
  first.set_storage_full(true)
  write_on(first, "back E", 7)
  first.click("Dismiss")
  first.set_storage_full(false)
  (first, second)
}

test "work that couldn't be saved is saved by the next step, beside what another tab has saved" {
  (first, second) = fail_one_save()
  open_size(second, "Sexto")
  write_on(second, "front A", 2)
  second.close()
  if sheet_name(first) != "Octavo no. 3" { open_size(first, "Octavo") }
  write_on(first, "front G", 4)
  first.reload()
  expect drawn_on(first, "back E") == "7" and drawn_on(first, "front G") == "4"
  open_size(first, "Sexto")
  expect drawn_on(first, "front A") == "2"
}

test "work that couldn't be saved gives way to another tab's on the same sheet, and saving goes on" {
  (first, second) = fail_one_save()
  write_on(second, "front A", 5)
  first.click("Turn over")
  expect first.is_disabled("Undo")
  if each(false, true) { first.reload() }
  for tab in [first, second] { expect tab.texts(css(".board .page")) == ["5", "8", "3"] }
  write_on(first, "front G", 4)
  first.reload()
  expect first.texts(css(".board .page")) == ["5", "8", "4", "3"]
}

test "a book that's bound after a failed save and another tab's press comes back bound" {
  (first, second) = fail_one_save()
  open_size(second, "Sexto")
  second.close()
  bind_by_hints(first)
  first.reload()
  expect first.texts(css(".bench h2")) == ["Octavo no. 3", "Your book"]
  expect first.texts(css("[role=tab] small"))[2] == "★ 16 pages"
}

test "any change saves the work that's waiting, and so does writing the same page again" {
  (first, second) = fail_one_save()
  open_size(second, "Sexto")
  first.click(each("Write 7", "Pencil", "Another sheet", css("[role=tab] span", text: "Quarto")))
  open_size(second, "Octavo")
  expect listed(second) == ["3 begun"]
}

test "a tab that couldn't save stays on its sheet as it catches up, whether or not there's room" {
  (first, second) = fail_one_save()
  open_size(second, "Sexto")
  first.set_storage_full(each(false, true))
  first.click("Pencil")
  expect sheet_name(first) == "Octavo no. 3" and drawn_on(first, "back E") == "7"
}

test "a star, the switches and each size's open sheet are kept from both tabs after a failed save" {
  (first, second) = (open_tab("/"), open_tab("/"))
  first.set_storage_full(true)
  bind_first_quarto(first)
  fold(first, ["Another sheet", "Pencil"])
  first.set_storage_full(false)
  open_size(second, "Sexto")
  fold(second, ["Another sheet", "Ink soaks through"])
  first.click("Turn over")
  first.reload()
  expect sheet_name(first) == "Quarto no. 2" and listed(first) == ["1 bound", "2 begun"]
  expect first.texts(css("[role=tab] small"))[0] == "★ 8 pages"
  expect first.is_checked("Pencil") and first.is_checked("Ink soaks through")
  open_size(first, "Sexto")
  expect sheet_name(first) == "Sexto no. 2"
}

test "work that couldn't be saved can still be undone once it's saved beside another tab's" {
  (first, second) = fail_one_save()
  open_size(second, "Sexto")
  write_on(first, "front G", 4)
  for _ in 0..2 { first.click("Undo") }
  expect second.texts(css(".board .page")) == ["8", "3"] and first.is_disabled("Undo")
}

test "if room is made by wiping the save, the next step saves all that the tab has" {
  tab = open_tab("/")
  write_on(tab, "front A", 4)
  tab.set_storage_full(true)
  write_on(tab, "front C", 1)
  tab.set_storage_full(false)
  tab.store(:local, save_key, each(none, some("torn")), is_heard: each(true, false))
  write_on(tab, "front D", 8)
  tab.reload()
  expect tab.texts(css(".board .page")) == ["4", "5", "1", "8"]
}

test "if the first save after the first release's fails, both tabs' work is still kept" {
  (first, second) = (open_save(old_key, octavo_save), open_tab("/"))
  first.set_storage_full(true)
  write_on(first, "front G", 4)
  first.set_storage_full(false)
  open_size(second, "Sexto")
  write_on(second, "front A", 2)
  first.click("Turn over")
  expect drawn_on(second, "back E") == "7" and drawn_on(second, "front G") == "4"
  open_size(second, "Sexto")
  expect drawn_on(second, "front A") == "2"
}

test "Another sheet passes over one that was begun, even in a tab that hasn't heard of it" {
  (tab, elsewhere) = (open_tab("/"), open_tab("/", browser: "phone"))
  elsewhere.click("Another sheet")
  write_on(elsewhere, "back B", 5)
  tab.store(:local, save_key, elsewhere.stored(:local, save_key), is_heard: false)
  tab.click("Another sheet")
  expect sheet_name(tab) == "Quarto no. 3"
}

test "after the last sheet comes the first" {
  tab = open_work(:sextodecimo, 999_999)
  tab.click("Another sheet")
  expect sheet_name(tab) == "Sextodecimo no. 1"
}

// Leaves a 4 on front A of quarto no. 1, and no. 2 open with a 5 on back B.
fn begin_two_quartos() -> BrowserTab {
  tab = open_tab("/")
  write_on(tab, "front A", 4)
  tab.click("Another sheet")
  write_on(tab, "back B", 5)
  tab
}

test "every sheet keeps its own pages through a reload" {
  tab = begin_two_quartos()
  tab.reload()
  expect sheet_name(tab) == "Quarto no. 2" and drawn_on(tab, "back B") == "5v"
  expect listed(tab) == ["1 begun", "2 begun"]
  enter_number(tab, "1")
  expect drawn_on(tab, "front A") == "4" and drawn_on(tab, "back B") == ""
  tab.click("Another sheet")
  expect sheet_name(tab) == "Quarto no. 3" and listed(tab) == ["1 begun", "2 begun"]
}

test "a bound book comes back bound, and prints as it did" {
  tab = open_tab("/")
  bind_first_quarto(tab)
  before = printed(tab)
  tab.click("Another sheet")
  tab.reload()
  expect listed(tab) == ["1 bound"] and printed(tab) != before
  open_listed(tab, "1 bound")
  expect tab.texts(css(".bench h2")) == ["Quarto no. 1", "Your book"] and printed(tab) == before
}

// All the words on the paper, and where each page is put.
fn printed(tab: BrowserTab) -> (Text, List<Text?>) {
  tab.set_printing(true)
  var places = List<Text?>()
  for side in ["front", "back"] {
    for at in 1..=4 {
      places.push(tab.attribute(css(".printout .{side} .forme > g:nth-of-type({at})"), "transform"))
    }
  }

  words = tab.screen()
  tab.set_printing(false)
  (words, places)
}

test "each sheet has its own Undo and Redo" {
  tab = open_tab("/")
  write_on(tab, "front A", 4)
  enter_number(tab, "2")
  expect tab.is_disabled("Undo")
  write_on(tab, "back B", 5)
  enter_number(tab, "1")
  tab.click("Undo")
  expect drawn_on(tab, "front A") == "" and listed(tab) == ["2 begun"]
  enter_number(tab, "2")
  expect drawn_on(tab, "back B") == "5v"
  tab.click("Undo")
  expect drawn_on(tab, "back B") == "v"
  enter_number(tab, "1")
  tab.click("Redo")
  expect drawn_on(tab, "front A") == "4"
}

test "starting over clears the open sheet alone" {
  tab = begin_two_quartos()
  enter_number(tab, "1")
  tab.click("Start over")
  tab.reload()
  expect sheet_name(tab) == "Quarto no. 1" and tab.texts(css(".board .page")) == ["5"]
  expect listed(tab) == ["2 begun"]
  open_listed(tab, "2 begun")
  expect drawn_on(tab, "back B") == "5v"
}

test "starting a bound book over takes it off the list, and leaves its size's star" {
  tab = open_tab("/")
  bind_first_quarto(tab)
  tab.click("Start over")
  expect listed(tab) == [] and tab.texts(css("[role=tab] small"))[0] == "★ 8 pages"
  tab.click("Undo")
  expect listed(tab) == ["1 bound"]
}

test "a sheet that the first release saved is listed, and can be gone back to" {
  tab = open_save(old_key, octavo_save)
  expect sheet_name(tab) == "Octavo no. 3" and drawn_on(tab, "back E").starts_with("7")
  expect listed(tab) == ["3 begun"]
  enter_number(tab, "1")
  tab.reload()
  expect sheet_name(tab) == "Octavo no. 1" and not drawn_on(tab, "back E").starts_with("7")
  enter_number(tab, "3")
  expect drawn_on(tab, "back E").starts_with("7")
  open_size(tab, "Quarto")
  expect sheet_name(tab) == "Quarto no. 2" and listed(tab) == []
}

test "a tab that has fallen behind keeps what was done on other sheets, and on the one it opens" {
  (tab, elsewhere) = (open_tab("/"), open_tab("/", browser: "phone"))
  enter_number(elsewhere, "2")
  write_on(elsewhere, "back B", 5)
  tab.store(:local, save_key, elsewhere.stored(:local, save_key), is_heard: false)
  if each(true, false) {
    write_on(tab, "front A", 4)
    expect sheet_name(tab) == "Quarto no. 1" and drawn_on(tab, "front A") == "4"
  }

  enter_number(tab, "2")
  tab.reload()
  expect drawn_on(tab, "back B") == "5v"
}

test "a tab that has fallen behind doesn't start over newer work, though a digit was waiting" {
  (tab, elsewhere) = (open_work(:sexto), open_tab("/", browser: "phone"))
  open_size(elsewhere, "Sexto")
  write_on(elsewhere, "front A", 2)
  tab.store(:local, save_key, elsewhere.stored(:local, save_key), is_heard: false)
  tab.press("1")
  tab.click("Start over")
  expect drawn_on(tab, "front A") == "2"
}

test "a tab that has fallen behind doesn't ink its pencil in over newer work" {
  (tab, elsewhere) = (open_tab("/"), open_tab("/", browser: "phone"))
  for it in [tab, elsewhere] { it.click("Pencil") }
  write_on(elsewhere, "front D", 8)
  tab.store(:local, save_key, elsewhere.stored(:local, save_key), is_heard: false)
  tab.click("Ink them in")
  expect tab.texts(css(".board .page")) == ["5", "8"]
  tab.click("Ink them in")
  expect tab.count(css(".board .page")) == 8
}

test "a save from before the pencil opens with its work, and with Pencil off" {
  tab = open_tab("/")
  write_on(tab, "front D", 8)
  save = (tab.stored(:local, save_key) else "").replace(`,"shows_pencil":false`, "")
  later = open_save(save_key, save)
  expect not save.contains("pencil")
  expect drawn_on(later, "front D") == "8v" and not later.is_checked("Pencil")
}

// On the first sexto, a 1 waits for a second digit, and a 0 is refused at once.
test "whatever was typed in a tab that's behind, its next press leaves the newer work alone" {
  set_time_limit(120s)
  (tab, elsewhere) = (open_work(:sexto), open_tab("/", browser: "phone"))
  fold(tab, ["Write 3", "Turn over", "Turn", "Undo"])
  open_size(elsewhere, "Sexto")
  fold(elsewhere, ["Write 2", "Fold the top row down"])
  newer = elsewhere.stored(:local, save_key)
  tab.store(:local, save_key, newer, is_heard: false)
  tab.press(each("1", "0"))
  button = each(
    "Write 4",
    "Turn",
    "Erase",
    "Undo",
    "Redo",
    "Start over",
    "Turn over",
    "Unfold",
    "Lay flat",
    "Fold the left column over",
  )

  tab.click(role(:button, button))
  wait(2s)
  expect works_in(tab.stored(:local, save_key)) == works_in(newer)
}

fn works_in(save: Text?) -> Map<SheetId, Work> {
  json.try_decode<Shelf>(save else "")?.works else panic("it was saved")
}

test "a sheet's Undo ends when another tab changes it, even if that tab then changes it back" {
  (tab, second) = (begin_two_quartos(), open_tab("/"))
  fold(second, ["Turn over", "Undo"])
  expect sheet_name(tab) == "Quarto no. 2" and tab.is_disabled("Undo")
  enter_number(tab, "1")
  expect tab.is_enabled("Undo")
}
