import test_tabs { css, open_tab }
import ./player { remark, square, write_on }

with test_tabs

test "a slip is marked and explained until it's mended" {
  tab = open_tab("/")
  write_on(tab, "front A", 2)
  expect remark(tab) == "Ouch! Page 2 is stitched to page 5. Stitched pages must add up to 9."
  expect tab.name_of(square("front A")) == "front A: page 2, breaks a rule"
  expect tab.count(css(".slip")) == 1
  tab.click("Write 4")
  expect remark(tab).starts_with("Still 6 pages missing.") and tab.count(css(".slip")) == 0
}

test "of several slips, the one on the chosen panel is explained" {
  tab = open_tab("/")
  write_on(tab, "front A", 2)
  write_on(tab, "back B", 4)
  expect remark(tab).starts_with("Eek! Page 4 is back to back with page 5.")
}

test "the spellbook says why something wasn't written" {
  tab = open_tab("/")
  (panel, key, reason) = each(
    ("front A", "9", "I have no page 9. Mine go from 1 to 8."),
    ("front A", "5", "Page 5 is already printed on me, and I only have one."),
    ("front B", "4", "Ow! That number is printed on me. It won’t come off."),
    ("front C", "t", "That hat is printed on me. It won’t turn."),
  )

  tab.click(square(panel))
  tab.press(key)
  expect remark(tab) == reason and tab.is_disabled("Undo")
  tab.click(square("back A"))
  expect remark(tab).starts_with("Oh dear.")
}
