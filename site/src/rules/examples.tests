// Sheets for the tests to start from.
import ./book { Book }
import ./paper { Format, Panel }
import ./puzzle { Puzzle }
import ./sheet { Sheet }

pub fn panel_named(format: Format, name: Str) -> Panel {
  format.panels().first_where(panel => format.name_of(panel) == name) else panic("no such panel")
}

// A puzzle's sheet, filled in to match a book wherever its print allows.
pub fn filled_as(puzzle: Puzzle, book: Book) -> Sheet {
  var sheet = Sheet(puzzle)
  for panel in book.format.panels() {
    sheet.write(panel, book.page_on(panel))
    sheet.set_way(panel, book.way_of(panel.leaf))
  }

  sheet
}
