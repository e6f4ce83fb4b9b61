import test_tabs { css, open_tab }
import ../player { drawn_on, open_size, square }

with test_tabs

test "the first sheet shows its clues" {
  tab = open_tab("/")
  expect tab.name_of(square("front B")) == "front B: page 5, printed"
  expect tab.name_of(square("front C")) == "front C: blank, upside down"
  expect tab.name_of(square("back D")) == "back D: blank, moon seal"
  expect tab.texts(css(".board .page")) == ["5"]
  expect tab.texts(css(".board .letter")) == ["A", "B", "C", "D", "B", "A", "D", "C"]
}

test "the stitches run down the middle of both sides" {
  tab = open_tab("/")
  for (panel, edge) in [("front A", 90), ("front B", 0), ("back B", 90), ("back A", 0)] {
    expect tab.attribute(square(panel, part: ".stitches"), "d") == "M{edge} 9v105"
  }
}

test "a sheet with four columns is stitched between the first two and between the last two" {
  tab = open_tab("/")
  open_size(tab, "Octavo")
  for (panel, edge) in [
    ("front E", 90), ("front F", 0), ("front G", 90), ("front H", 0), ("back H", 90), ("back G", 0),
    ("back F", 90), ("back E", 0),
  ] {
    expect tab.attribute(square(panel, part: ".stitches"), "d") == "M{edge} 9v105"
  }
}

test "choosing a panel also outlines the other side of its leaf" {
  tab = open_tab("/")
  tab.click(square("back C"))
  corner = (tab.attribute(css(".cursor"), "x"), tab.attribute(css(".cursor"), "y"))
  tab.click(square("front C"))
  expect (tab.attribute(css(".behind"), "x"), tab.attribute(css(".behind"), "y")) == corner
}

test "each size of sheet has a panel for every page" {
  tab = open_tab("/")
  for (title, pages) in [("Sexto", 12), ("Octavo", 16), ("Duodecimo", 24), ("Sextodecimo", 32)] {
    open_size(tab, title)
    expect tab.count(css(".square")) == pages
  }
}

test "the keys move across both sides, and write, turn and erase" {
  tab = open_tab("/")
  tab.click(square("front B"))
  for key in ["right", "6", "down", "7", "space"] { tab.press(key) }
  expect drawn_on(tab, "back B") == "6" and drawn_on(tab, "back D") == "7"
  expect tab.is_focused(square("back D"))
  for key in ["t", "up", "delete"] { tab.press(key) }
  expect drawn_on(tab, "back B") == "" and drawn_on(tab, "back D") == "7v"
}

test "the arrow keys wrap round at every edge, and a digit with Alt writes nothing" {
  tab = open_tab("/")
  tab.click(square("front A"))
  for (key, name) in [
    ("left", "back A"), ("up", "back C"), ("right", "front C"), ("down", "front A"),
  ] {
    tab.press(key)
    expect tab.attribute(square(name), "aria-current") == "true"
  }

  tab.press("alt+4")
  expect drawn_on(tab, "front A") == "" and tab.is_disabled("Undo")
}
