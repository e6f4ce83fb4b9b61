import test_tabs { css, open_tab }

with test_tabs

test "the first sheet shows its clues" {
  tab = open_tab("/")
  expect tab.name_of(css("#panel-front-B")) == "front B: page 5, printed"
  expect tab.name_of(css("#panel-front-C")) == "front C: blank, upside down"
  expect tab.name_of(css("#panel-back-D")) == "back D: blank, moon seal"
  expect tab.texts(css(".board .page")) == ["5"]
  expect tab.texts(css(".board .letter")) == ["A", "B", "C", "D", "B", "A", "D", "C"]
}

test "each size of sheet has a panel for every page" {
  tab = open_tab("/")
  for (title, pages) in [("Sexto", 12), ("Octavo", 16), ("Duodecimo", 24), ("Sextodecimo", 32)] {
    tab.click(css("[role=tab] span", text: title))
    expect tab.count(css(".square")) == pages
  }
}

test "the rules use the numbers of the sheet that's open" {
  tab = open_tab("/")
  expect tab.has_text(css("#lore"), "add up to 9.") and tab.has_text(css("#lore"), "from 1 to 8.")
  tab.click(css("[role=tab] span", text: "Octavo"))
  expect tab.has_text(css("#lore"), "add up to 17.")
}
