import test_tabs { css, open_tab }
import ./player { bind_first_quarto, open_size, square }

with test_tabs

test "the first sheet shows its clues" {
  tab = open_tab("/")
  expect tab.name_of(css("#panel-front-B")) == "front B: page 5, printed"
  expect tab.name_of(css("#panel-front-C")) == "front C: blank, upside down"
  expect tab.name_of(css("#panel-back-D")) == "back D: blank, moon seal"
  expect tab.texts(css(".board .page")) == ["5"]
  expect tab.texts(css(".board .letter")) == ["A", "B", "C", "D", "B", "A", "D", "C"]
}

test "the stitches run down the middle of both sides" {
  tab = open_tab("/")
  for (panel, edge) in [("front-A", 90), ("front-B", 0), ("back-B", 90), ("back-A", 0)] {
    expect tab.attribute(css("#panel-{panel} .stitches"), "d") == "M{edge} 9v105"
  }
}

test "a sheet with four columns is stitched between the first two and between the last two" {
  tab = open_tab("/")
  open_size(tab, "Octavo")
  for (panel, edge) in [
    ("front-E", 90), ("front-F", 0), ("front-G", 90), ("front-H", 0), ("back-H", 90), ("back-G", 0),
    ("back-F", 90), ("back-E", 0),
  ] {
    expect tab.attribute(css("#panel-{panel} .stitches"), "d") == "M{edge} 9v105"
  }
}

test "choosing a panel also outlines the other side of its leaf" {
  tab = open_tab("/")
  tab.click(square("back C"))
  corner = (tab.attribute(css(".cursor"), "x"), tab.attribute(css(".cursor"), "y"))
  tab.click(square("front C"))
  expect (tab.attribute(css(".behind"), "x"), tab.attribute(css(".behind"), "y")) == corner
}

test "each size of sheet has a panel for every page" {
  tab = open_tab("/")
  for (title, pages) in [("Sexto", 12), ("Octavo", 16), ("Duodecimo", 24), ("Sextodecimo", 32)] {
    open_size(tab, title)
    expect tab.count(css(".square")) == pages
  }
}

test "the rules use the numbers of the sheet that's open" {
  tab = open_tab("/")
  expect tab.has_text(css("#lore"), "add up to 9.") and tab.has_text(css("#lore"), "from 1 to 8.")
  open_size(tab, "Octavo")
  expect tab.has_text(css("#lore"), "add up to 17.")
}

test "How to play explains the pencil, and lists its keys" {
  tab = open_tab("/")
  tab.click("Keys")
  for words in ["Switch Pencil on", "Ink them in", "A fold clashes if", "Pencil on or off"] {
    expect tab.has_text(css("#lore"), words)
  }
}

test "How to play tells of Print the puzzle" {
  expect open_tab("/").has_text(css("#lore"), "Print the puzzle")
}

test "the page fits a phone, from the largest sheet to a bound book" {
  set_time_limit(120s)
  tab = open_tab("/")
  tab.resize(360, 740)
  bind_first_quarto(tab)
  expect not tab.overflows_horizontally(css("html"))
  open_size(tab, "Sextodecimo")
  expect not tab.overflows_horizontally(css("html"))
  expect not tab.overflows_horizontally(css("[role=tablist]"))
}

test "no run of clicks and reloads makes the page panic" {
  set_time_limit(120s)
  tab = open_tab("/")
  tab.run_random_steps(80)
}
