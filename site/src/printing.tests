// What the two Print buttons leave behind. The paper itself is tested in views/printout.tests.
import test_tabs { css, open_blank_tab, open_tab }
import ./player { bind_first_quarto, enter_number, remark, square, write_on }

with test_tabs

test "a phone keeps to the puzzle however often it lays the paper out, until the player is back" {
  tab = open_blank_tab()
  tab.add_touch_screen()
  tab.resize(390, 800)
  tab.visit("/")
  write_on(tab, "back A", 3)
  tab.tap("Print the puzzle")
  for _ in 0..3 {
    tab.set_printing(true)
    expect tab.texts(css(".printout .page")) == ["5"]
    tab.set_printing(false)
  }

  if each(true, false) {
    tab.hide()
    tab.show()
  } else {
    tab.tap(square("front A"))
  }

  tab.set_printing(true)
  expect tab.texts(css(".printout .page")) == ["5", "3"]
}

test "if the dialog never opened, the browser's Print has the player's ink after the next press" {
  tab = open_tab("/")
  tab.click("Print the puzzle")
  write_on(tab, "back A", 3)
  tab.set_printing(true)
  expect tab.texts(css(".printout .page")) == ["5", "3"]
}

test "Print the booklet leaves a refusal showing, and Print the puzzle puts it away" {
  tab = open_tab("/")
  bind_first_quarto(tab)
  enter_number(tab, "0")
  tab.click("Print the booklet")
  expect remark(tab) == "I have no such sheet. Mine are numbered from 1 to 999999."
  tab.click("Print the puzzle")
  expect remark(tab)
    == "I’m me again! All 8 pages, in order and the right way up. Have a read, or print me and fold me for real."
}
