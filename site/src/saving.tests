// Work comes back after a reload.
import test_tabs { css, open_tab }
import ./player {
  begin_two_quartos, bind_first_quarto, drawn_on, enter_number, listed, old_key, open_listed,
  open_size, read_paper, save_key, sheet_name, write_on,
}

with test_tabs

test "each size keeps its own work, through a reload" {
  tab = open_tab("/")
  write_on(tab, "front D", 8)
  open_size(tab, "Sexto")
  expect tab.is_disabled("Undo")
  write_on(tab, "front A", 2)
  tab.reload()
  expect drawn_on(tab, "front A") == "2" and drawn_on(tab, "front D") == ""
  open_size(tab, "Quarto")
  expect drawn_on(tab, "front A") == "" and drawn_on(tab, "front D") == "8v"
}

test "a sheet's work is still saved once another is taken, and each size reopens where it was" {
  tab = open_tab("/")
  write_on(tab, "front D", 8)
  tab.click("Another sheet")
  open_size(tab, "Sexto")
  tab.reload()
  expect sheet_name(tab) == "Sexto no. 1"
  open_size(tab, "Quarto")
  expect sheet_name(tab) == "Quarto no. 2"
  enter_number(tab, "1")
  expect drawn_on(tab, "front D") == "8v"
}

test "every sheet keeps its own pages through a reload" {
  tab = begin_two_quartos()
  tab.reload()
  expect sheet_name(tab) == "Quarto no. 2" and drawn_on(tab, "back B") == "5v"
  expect listed(tab) == ["1 begun", "2 begun"]
  enter_number(tab, "1")
  expect drawn_on(tab, "front A") == "4" and drawn_on(tab, "back B") == ""
  tab.click("Another sheet")
  expect sheet_name(tab) == "Quarto no. 3" and listed(tab) == ["1 begun", "2 begun"]
}

test "a bound book comes back bound, and prints as it did" {
  tab = open_tab("/")
  bind_first_quarto(tab)
  before = read_paper(tab)
  tab.click("Another sheet")
  tab.reload()
  expect listed(tab) == ["1 bound"] and read_paper(tab) != before
  open_listed(tab, "1 bound")
  expect tab.texts(css(".bench h2")) == ["Quarto no. 1", "Your book"] and read_paper(tab) == before
}

test "a save that can't be read gives a clean sheet" {
  tab = open_tab("/")
  tab.store(:local, each(save_key, old_key), "torn")
  tab.reload()
  expect tab.texts(css(".board .page")) == ["5"]
}
