// A tab that's frozen, or in the back/forward cache, doesn't hear what the others save.
import json
import test_tabs { BrowserTab, css, open_tab, role, wait }
import ./player {
  click_each, drawn_on, enter_number, open_size, open_with_own_storage, open_work, save_key,
  sheet_name, write_on,
}
import ./rules/sheet_id { SheetId }
import ./rules/shelf { Shelf, Work }

with test_tabs

// Puts what `elsewhere` has saved in a tab's storage, without the tab hearing of it.
fn fall_behind(tab: BrowserTab, elsewhere: BrowserTab) {
  tab.store(:local, save_key, elsewhere.stored(:local, save_key), is_heard: false)
}

test "a tab that has missed another's work catches up, and doesn't save over it" {
  (tab, elsewhere) = (open_tab("/"), open_with_own_storage())
  write_on(tab, "back A", 3)
  write_on(elsewhere, "front D", 8)
  if each(true, false) { open_size(elsewhere, "Sexto") }
  fall_behind(tab, elsewhere)
  tab.click(each("Write 4", "Undo", "Start over", "Turn over"))
  expect tab.texts(css(".board .page")) == ["5", "8"] and tab.is_disabled("Undo")
  tab.reload()
  expect tab.texts(css(".board .page")) == ["5", "8"]
}

test "Another sheet passes over one that was begun, even in a tab that hasn't heard of it" {
  (tab, elsewhere) = (open_tab("/"), open_with_own_storage())
  elsewhere.click("Another sheet")
  write_on(elsewhere, "back B", 5)
  fall_behind(tab, elsewhere)
  tab.click("Another sheet")
  expect sheet_name(tab) == "Quarto no. 3"
}

test "a tab that has fallen behind keeps what was done on other sheets, and on the one it opens" {
  (tab, elsewhere) = (open_tab("/"), open_with_own_storage())
  enter_number(elsewhere, "2")
  write_on(elsewhere, "back B", 5)
  fall_behind(tab, elsewhere)
  if each(true, false) {
    write_on(tab, "front A", 4)
    expect sheet_name(tab) == "Quarto no. 1" and drawn_on(tab, "front A") == "4"
  }

  enter_number(tab, "2")
  tab.reload()
  expect drawn_on(tab, "back B") == "5v"
}

test "a tab that has fallen behind doesn't start over newer work, though a digit was waiting" {
  (tab, elsewhere) = (open_work(:sexto), open_with_own_storage())
  open_size(elsewhere, "Sexto")
  write_on(elsewhere, "front A", 2)
  fall_behind(tab, elsewhere)
  tab.press("1")
  tab.click("Start over")
  expect drawn_on(tab, "front A") == "2"
}

test "a tab that has fallen behind doesn't ink its pencil in over newer work" {
  (tab, elsewhere) = (open_tab("/"), open_with_own_storage())
  for it in [tab, elsewhere] { it.click("Pencil") }
  write_on(elsewhere, "front D", 8)
  fall_behind(tab, elsewhere)
  tab.click("Ink them in")
  expect tab.texts(css(".board .page")) == ["5", "8"]
  tab.click("Ink them in")
  expect tab.count(css(".board .page")) == 8
}

// On the first sexto, a 1 waits for a second digit, and a 0 is refused at once.
test "whatever was typed in a tab that's behind, its next press leaves the newer work alone" {
  set_time_limit(120s)
  (tab, elsewhere) = (open_work(:sexto), open_with_own_storage())
  click_each(tab, ["Write 3", "Turn over", "Turn", "Undo"])
  open_size(elsewhere, "Sexto")
  click_each(elsewhere, ["Write 2", "Fold the top row down"])
  fall_behind(tab, elsewhere)
  tab.press(each("1", "0"))
  button = each(
    "Write 4",
    "Turn",
    "Erase",
    "Undo",
    "Redo",
    "Start over",
    "Turn over",
    "Unfold",
    "Lay flat",
    "Fold the left column over",
  )

  tab.click(role(:button, button))
  wait(2s)
  expect saved_works(tab) == saved_works(elsewhere)
}

fn saved_works(tab: BrowserTab) -> Map<SheetId, Work> {
  json.try_decode<Shelf>(tab.stored(:local, save_key) else "")?.works else panic("it was saved")
}
