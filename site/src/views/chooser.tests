import test_tabs { css, open_tab, wait }
import ../player {
  bind_first_quarto, drawn_on, enter_number, fold, number_field, on_table, open_size, remark,
  sheet_name, square, write_on,
}

with test_tabs

const which_numbers = "I have no such sheet. Mine are numbered from 1 to 999999."

test "a number opens that sheet of this size, and isn't written on it" {
  tab = open_tab("/")
  open_size(tab, "Sextodecimo")
  enter_number(tab, "3")
  wait(2s)
  expect sheet_name(tab) == "Sextodecimo no. 3" and tab.value(number_field) == ""
  expect tab.name_of(square("front O")).starts_with("front O: page 31, printed")
  expect tab.name_of(square("back D")).starts_with("back D: page 14, printed")
  expect tab.count(css(".board .numeral:not(.printed)")) == 0
  for entered in ["0", "2.5", "1000000", ""] {
    enter_number(tab, entered)
    expect sheet_name(tab) == "Sextodecimo no. 3" and remark(tab) == which_numbers
  }

  tab.type(number_field, "999999")
  tab.click("Open")
  expect sheet_name(tab) == "Sextodecimo no. 999999" and remark(tab) != which_numbers
  tab.click("Another sheet")
  expect sheet_name(tab) == "Sextodecimo no. 1"
}

test "keys that are pressed in the field do nothing to the sheet or the table" {
  tab = open_tab("/")
  write_on(tab, "front A", 4)
  write_on(tab, "front D", 8)
  fold(tab, ["Fold the top row down", "Fold the left column over", "Undo"])
  (before, said) = (on_table(tab), remark(tab))
  for key in [
    "3", "t", "space", "backspace", "delete", "f", "u", "h", "left", "ctrl+z", "ctrl+shift+z",
  ] {
    tab.press_in(number_field, key)
    wait(1100ms)
    expect drawn_on(tab, "front D") == "8v" and on_table(tab) == before and remark(tab) == said
  }
}

test "a number that's refused leaves the chosen panel, and no Show me without its hint" {
  tab = open_tab("/")
  tab.click(square("back B"))
  tab.click("Hint")
  enter_number(tab, "two")
  expect remark(tab) == which_numbers and not tab.is_visible("Show me")
  tab.click("Write 6")
  expect drawn_on(tab, "back B") == "6"
}

test "a bound book also says which numbers there are, and stays bound" {
  tab = open_tab("/")
  bind_first_quarto(tab)
  enter_number(tab, "0")
  expect remark(tab) == which_numbers and tab.is_visible("Print the booklet")
  enter_number(tab, "1")
  expect remark(tab).starts_with("I’m me again!")
}

test "a first digit is written on the sheet where it was typed, and not on the one that's opened" {
  tab = open_tab("/")
  open_size(tab, "Sexto")
  tab.press("1")
  enter_number(tab, "2")
  wait(2s)
  expect tab.count(css(".board .numeral:not(.printed)")) == 0
  enter_number(tab, "1")
  expect drawn_on(tab, "front A") == "1"
}
