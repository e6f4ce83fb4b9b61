// Undo and Redo, which belong to each sheet.
import test_tabs { BrowserTab, css, open_tab }
import ./player {
  begin_two_quartos, click_each, drawn_on, enter_number, listed, open_size, sheet_name, write_on,
}

with test_tabs

test "starting over can be undone" {
  tab = open_tab("/")
  write_on(tab, "front D", 8)
  tab.click("Start over")
  expect tab.texts(css(".bench h2")).has("Quarto no. 1 7 pages to place")
  tab.click("Undo")
  expect drawn_on(tab, "front D") == "8v" and drawn_on(tab, "front B") == "5"
}

test "taking another sheet isn't a step to undo" {
  tab = open_tab("/")
  write_on(tab, "front D", 8)
  tab.click("Another sheet")
  expect tab.is_disabled("Undo")
  tab.press("ctrl+z")
  expect tab.texts(css(".bench h2")).has("Quarto no. 2 7 pages to place")
}

test "starting over can still be undone after a look at another size" {
  tab = open_tab("/")
  write_on(tab, "front D", 8)
  tab.click("Start over")
  open_size(tab, "Sexto")
  open_size(tab, "Quarto")
  tab.press("ctrl+z")
  expect drawn_on(tab, "front D") == "8v"
}

test "each sheet has its own Undo and Redo" {
  tab = open_tab("/")
  write_on(tab, "front A", 4)
  enter_number(tab, "2")
  expect tab.is_disabled("Undo")
  write_on(tab, "back B", 5)
  enter_number(tab, "1")
  tab.click("Undo")
  expect drawn_on(tab, "front A") == "" and listed(tab) == ["2 begun"]
  enter_number(tab, "2")
  expect drawn_on(tab, "back B") == "5v"
  tab.click("Undo")
  expect drawn_on(tab, "back B") == "v"
  enter_number(tab, "1")
  tab.click("Redo")
  expect drawn_on(tab, "front A") == "4"
}

type Detour = work_on_sexto | undo_on_sexto | work_on_quarto | deal_octavo | switch_soaking

// Each detour is made in the player's own tab, or in a second one.
test "whatever is done away from a sheet, its steps can still be undone and redone" {
  set_time_limit(120s)
  (tab, second) = (open_tab("/"), open_tab("/"))
  write_on(tab, "front A", 4)
  write_on(tab, "front D", 8)
  tab.click("Undo")
  make_detour(if each(true, false) { tab } else { second }, each(Detour.all))
  open_size(tab, "Quarto")
  tab.press("ctrl+shift+z")
  expect tab.texts(css(".board .page")) == ["4", "5", "8"] and tab.is_disabled("Redo")
  for _ in 0..2 { tab.press("ctrl+z") }
  expect tab.texts(css(".board .page")) == ["5"] and tab.is_disabled("Undo")
}

fn make_detour(tab: BrowserTab, detour: Detour) {
  match detour {
    :work_on_sexto => {
      open_size(tab, "Sexto")
      write_on(tab, "front A", 2)
    }
    :undo_on_sexto => {
      make_detour(tab, :work_on_sexto)
      for _ in 0..2 { tab.press("ctrl+z") }
    }
    :work_on_quarto => {
      tab.click("Another sheet")
      write_on(tab, "back B", 5)
      enter_number(tab, "1")
    }
    :deal_octavo => {
      open_size(tab, "Octavo")
      tab.click("Another sheet")
    }
    :switch_soaking => tab.click("Ink soaks through")
  }
}

test "two tabs work on one sheet, and neither can undo the other's work" {
  (first, second) = (open_tab("/"), open_tab("/"))
  write_on(first, "front A", 4)
  write_on(second, "front D", 8)
  expect drawn_on(first, "front D") == "8v" and drawn_on(second, "front A") == "4"
  expect first.is_disabled("Undo")
}

test "steps from before another tab changed the sheet can't be undone, even once there are more" {
  (tab, second) = (open_tab("/"), open_tab("/"))
  write_on(tab, "front A", 4)
  write_on(second, "front D", 8)
  open_size(tab, "Sexto")
  open_size(tab, "Quarto")
  write_on(tab, "back A", 3)
  for _ in 0..3 { tab.press("ctrl+z") }
  expect tab.texts(css(".board .page")) == ["4", "5", "8"]
}

test "a sheet's Undo ends when another tab changes it, even if that tab then changes it back" {
  (tab, second) = (begin_two_quartos(), open_tab("/"))
  click_each(second, ["Turn over", "Undo"])
  expect sheet_name(tab) == "Quarto no. 2" and tab.is_disabled("Undo")
  enter_number(tab, "1")
  expect tab.is_enabled("Undo")
}
