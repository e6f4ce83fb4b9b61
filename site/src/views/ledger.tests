import test_tabs { BrowserTab, css, open_tab }
import ../player { click_each, open_size, remark, square, write_on }
import ../rules/packet { Packet }
import ../words { name_of_move }

with test_tabs

test "pointing at an arrow shows what would meet, and folding shows what has" {
  tab = open_tab("/")
  write_on(tab, "front A", 4)
  tab.hover("Fold the left column over")
  expect tab.is_visible("This fold would press together")
  expect tab.texts(css(".meetings li")) == ["4 · 5 ✓", "front C · front D"]
  click_each(tab, ["Fold the top row down"])
  expect tab.is_visible("Your last fold pressed together")
  expect tab.texts(css(".meetings li")) == ["4 · front C ✗", "5 · front D ✗"]
  expect remark(tab).starts_with("Mmf! Fold 1 presses page 4 against front C")
}

test "a closed book shows where each page falls, and a click goes to that panel" {
  tab = open_tab("/")
  write_on(tab, "back B", 6)
  write_on(tab, "back C", 2)
  tab.click("Turn")
  click_each(tab, ["Turn over", "Fold the top row down", "Fold the left column over"])
  expect tab.texts(css(".reading small"))
    == ["front C", "back C", "back A", "front A", "front B", "back B", "back D", "front D"]
  expect tab.texts(css(".reading .right b")) == ["5", "6"]
  expect tab.texts(css(".reading .wrong b")) == ["2"]
  tab.click("Page 7 falls on back D, which is blank")
  expect tab.attribute(square("back D"), "aria-current") == "true"
}

test "a packet that's closed the wrong way isn't read as a book" {
  tab = open_tab("/")
  click_each(tab, ["Fold the left column over", "Fold the top row down"])
  expect remark(tab).starts_with("I’m a book, not a calendar!") and tab.count(css(".reading")) == 0
}

test "folds that leave the seals apart are called out" {
  tab = open_tab("/")
  click_each(tab, ["Fold the top row down", "Fold the left column over"])
  expect remark(tab).starts_with("Mmf! Fold 2 presses back A against back B")
}

test "the right folds aren't read backward because the player has written pages on their heads" {
  tab = open_tab("/")
  for (name, page) in [("front D", 1), ("back D", 2)] {
    write_on(tab, name, page)
    tab.click("Turn")
  }

  click_each(tab, ["Turn over", "Fold the top row down", "Fold the left column over"])
  expect tab.texts(css(".reading .right b")) == ["5"]
  expect tab.texts(css(".reading .wrong b")) == ["7", "8"]
}

test "the wrong folds are blamed on a printed number, and not on a hat that's only held upside down" {
  tab = open_tab("/")
  click_each(tab, ["Turn over", "Fold the top row down", "Turn over", "Fold the left column over"])
  expect remark(tab) == "I’m shut, but I’m all in a muddle. Page 1 falls on front B, which says 5."
}

test "on a small laptop, all eight pairs show for a fold down the largest sheet" {
  tab = open_tab("/")
  tab.resize(1024, 700)
  open_size(tab, "Sextodecimo")
  tab.focus("Fold the left 2 columns over")
  expect pairs_in_view(tab) == 8
}

fn pairs_in_view(tab: BrowserTab) -> Int {
  ledger = tab.bounding_box(css(".ledger"))
  tab.bounding_boxes(css(".meetings li"))
    .count(pair => ledger.y <= pair.y and pair.y + pair.height <= ledger.y + ledger.height)
}

test "at any width, every fold's pairs are all in view, and showing them doesn't move the paper" {
  set_time_limit(120s)
  tab = open_tab("/")
  tab.set_reduced_motion(true)
  open_size(tab, "Sextodecimo")
  for width in [320, 390, 700, 961, 1100, 1400] {
    tab.resize(width, 800)
    tab.focus("Turn over")
    height = tab.bounding_box(css(".stage")).height
    for fold in Packet(:sextodecimo).folds() {
      tab.focus(name_of_move(fold))
      expect pairs_in_view(tab) == Packet(:sextodecimo).meetings(fold).size
      expect tab.bounding_box(css(".stage")).height == height
    }
  }
}
