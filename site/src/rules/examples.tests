// Sheets and packets for the tests to work with.
import ./book { Book, books_from }
import ./foldings { next_packets }
import ./packet { Move, Packet }
import ./paper { Format, Panel }
import ./puzzle { Puzzle, deal }
import ./sheet { Sheet }

pub fn panel_named(format: Format, name: Str) -> Panel {
  format.panels().first_where(panel => format.name_of(panel) == name) else panic("no such panel")
}

// The first sheet of a size, with each of these pages written on the panel that's named.
pub fn first_sheet_with(format: Format, writings: [(Str, Int)]) -> Sheet {
  var sheet = Sheet(deal(format, 1))
  for (name, page) in writings { sheet.write(panel_named(format, name), page) }
  sheet
}

// A puzzle's sheet, filled in to match a book wherever its print allows.
pub fn filled_as(puzzle: Puzzle, book: Book) -> Sheet {
  var sheet = Sheet(puzzle)
  for panel in book.format.panels() {
    sheet.write(panel, book.page_on(panel))
    sheet.set_way(panel, book.way_of(panel.leaf))
  }

  sheet
}

// Finds the fold that brings two pages together, on whichever side of the packet they are.
pub fn fold_together(packet: Packet, book: Book, pages: (Int, Int)) -> Packet {
  (a, b) = (book.panel_of(pages.0), book.panel_of(pages.1))
  for held in [packet.after(:turn_over), packet] {
    for fold in held.folds().reversed() {
      if held.meetings(fold).any(pair => pair == (a, b) or pair == (b, a)) {
        return held.after(fold)
      }
    }
  }

  panic("no fold brings {pages.0} to {pages.1}")
}

// Every run of moves that goes on from a packet to make a book.
pub fn routes_to(book: Book, packet: Packet) -> List<List<Move>> {
  if books_from(packet).has(book) { return [packet.moves] }
  next_packets(packet).flat_map(next => routes_to(book, next))
}
