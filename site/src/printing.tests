// How long the paper keeps to the puzzle as dealt. What's on it is tested in views/printout.tests.
import test_tabs { css, open_blank_tab, open_tab }
import ./player { square, write_on }

with test_tabs

test "a phone keeps to the puzzle however often it lays the paper out, until the player is back" {
  tab = open_blank_tab()
  tab.add_touch_screen()
  tab.resize(390, 800)
  tab.visit("/")
  write_on(tab, "back A", 3)
  tab.tap("Print the puzzle")
  for _ in 0..3 {
    tab.set_printing(true)
    expect tab.texts(css(".printout .page")) == ["5"]
    tab.set_printing(false)
  }

  if each(true, false) {
    tab.hide()
    tab.show()
  } else {
    tab.tap(square("front A"))
  }

  tab.set_printing(true)
  expect tab.texts(css(".printout .page")) == ["5", "3"]
}

test "if the dialog never opened, the browser's Print has the player's ink after the next press" {
  tab = open_tab("/")
  tab.click("Print the puzzle")
  write_on(tab, "back A", 3)
  tab.set_printing(true)
  expect tab.texts(css(".printout .page")) == ["5", "3"]
}
