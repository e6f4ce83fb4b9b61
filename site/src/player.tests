// What the page tests do at the sheet, and what they read back from it.
import json
import test_tabs { BrowserTab, css, open_blank_tab, open_tab, role, wait }
import ./rules/examples { filled_as }
import ./rules/marks { marks_on }
import ./rules/paper { Format }
import ./rules/puzzle { deal }
import ./rules/sheet_id { SheetId }
import ./rules/shelf { Shelf, Work }

pub const save_key = "loose-sheets"
pub const old_key = "loose-sheet"  // The first release saved under this.

// Opens the page as someone finds it who last had this sheet open, with this work on it.
pub fn open_work(format: Format, number: u32 = 1, work: Work = Work {}) -> BrowserTab {
  var shelf = Shelf {}
  shelf.save_step(SheetId { format, number }, Work {}, work)
  open_save(save_key, json.encode(shelf))
}

// Opens the first sheet of a size, with every page in its right place and no folds made.
pub fn open_filled(format: Format) -> BrowserTab {
  puzzle = deal(format, 1)
  open_work(format, work: Work { marks: marks_on(filled_as(puzzle, puzzle.answer)) })
}

pub fn open_save(key: Str, save: Str) -> BrowserTab {
  tab = open_blank_tab()
  tab.store(:local, key, save)
  tab.visit("/")
  tab
}

// Opens the page in a second browser, which shares no save with the other tabs.
pub fn open_with_own_storage() -> BrowserTab { open_tab("/", browser: "second") }

// A panel of the board, by a name such as "front A", or the part of it that a selector picks.
pub fn square(name: Str, part: Str = "") -> Text {
  css("#panel-{name.replace(" ", "-")} {part}".trim())
}

pub fn open_size(tab: BrowserTab, title: Str) { tab.click(css("[role=tab] span", text: title)) }

pub const number_field = "Sheet number, 1 to 999999"

pub fn enter_number(tab: BrowserTab, entered: Str) {
  tab.type(number_field, entered)
  tab.press_in(number_field, "enter")
}

// The sheets in the list, such as "2 begun".
pub fn listed(tab: BrowserTab) -> List<Text> {
  if tab.is_disabled("Your sheets") { return [] }
  tab.click("Your sheets")
  rows = tab.texts(role(:menuitemradio))
  tab.press("escape")
  rows
}

pub fn open_listed(tab: BrowserTab, row: Str) {
  tab.click("Your sheets")
  tab.click(css("[role=menuitemradio]", text: row))
}

pub fn write_on(tab: BrowserTab, name: Str, page: Int) {
  tab.click(square(name))
  tab.click("Write {page}")
}

// The numbers that are drawn on a panel, with "v" after one that's upside down.
pub fn drawn_on(tab: BrowserTab, name: Str) -> Text {
  tab.texts(square(name, part: ".page")).join(" ")
    + "v".repeat(tab.count(square(name, part: ".upside-down")))
}

// The open sheet's name, such as "Quarto no. 1".
pub fn sheet_name(tab: BrowserTab) -> Text {
  tab.texts(css(".bench h2"))[0].words().list()[..3].join(" ")
}

// All the words on the paper, and the transform that puts each panel in its place.
pub data Paper { words: Text, places: List<Text?> }

// Prints the page, and waits for the screen to settle afterward.
pub fn read_paper(tab: BrowserTab) -> Paper {
  tab.set_printing(true)
  places = ["front", "back"].flat_map(side => {
    panels = ".printout .{side} .forme > g"
    List.filled_by(tab.count(css(panels)), at => {
      tab.attribute(css("{panels}:nth-of-type({at + 1})"), "transform")
    })
  })

  expect not places.is_empty()
  paper = Paper { words: tab.screen(), places }
  tab.set_printing(false)
  wait(1s)
  paper
}

pub fn remark(tab: BrowserTab) -> Text { tab.texts(css("#remark")).join("") }

// Clicks each of these in turn, and waits after each for as long as a fold takes to settle.
pub fn click_each(tab: BrowserTab, targets: [Str]) {
  for target in targets {
    tab.click(target)
    wait(700ms)
  }
}

// The letters of the leaves that are on top at the folding table.
pub fn on_table(tab: BrowserTab) -> List<Text> { tab.texts(css(".still > .tile .letter")) }

// This was worked out by hand from the 5 on front B, and the seals on back B and back D.
pub fn fill_first_quarto(tab: BrowserTab) {
  for (name, page) in [
    ("front A", 4), ("back A", 3), ("back B", 6), ("back D", 7), ("front D", 8), ("front C", 1),
    ("back C", 2),
  ] {
    write_on(tab, name, page)
  }
}

pub fn bind_first_quarto(tab: BrowserTab) {
  fill_first_quarto(tab)
  click_each(tab, ["Turn over", "Fold the top row down", "Fold the left column over"])
}

// Folds that bind the first sheet of each size. They aren't the ones that hints would lead to.
pub table own_route(format: Format) -> List<Text> {
  :quarto      => ["Turn over", "Fold the bottom row up", "Turn over", "Fold the right column over"]
  :sexto       => ["Turn over", "Fold the bottom row up", "Turn over", "Fold the bottom row up", "Fold the right column over"]
  :octavo      => ["Fold the bottom row up", "Fold the right column over", "Fold the right column over", "Fold the right column over"]
  :duodecimo   => ["Fold the top row down", "Turn over", "Fold the right 2 columns over", "Fold the bottom row up", "Turn over", "Fold the right column over"]
  :sextodecimo => ["Fold the bottom row up", "Fold the right 2 columns over", "Turn over", "Fold the bottom row up", "Turn over", "Fold the bottom row up", "Fold the right column over"]
}

pub fn bind_by_hints(tab: BrowserTab) {
  while tab.is_visible("Hint") {
    tab.click("Hint")
    click_each(tab, ["Show me"])
  }
}

// Leaves a 4 on front A of quarto no. 1, and no. 2 open with a 5 on back B.
pub fn begin_two_quartos() -> BrowserTab {
  tab = open_tab("/")
  write_on(tab, "front A", 4)
  tab.click("Another sheet")
  write_on(tab, "back B", 5)
  tab
}
