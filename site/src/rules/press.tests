import ./book { books_from }
import ./foldings { next_packets }
import ./meetings { steps_to }
import ./paper { Format }
import ./puzzle { deal }

// Finds the fold that brings two pages together, on whichever side of the packet they are.
fn fold_together(packet: Packet, book: Book, pages: (Int, Int)) -> Packet {
  (a, b) = (book.panel_of(pages.0), book.panel_of(pages.1))
  for held in [packet.after(:turn_over), packet] {
    for fold in held.folds().reversed() {
      if held.meetings(fold).any(pair => pair == (a, b) or pair == (b, a)) {
        return held.after(fold)
      }
    }
  }

  panic("no fold brings {pages.0} to {pages.1}")
}

// Goes on with every run of folds that might make a book, and returns how many books were made.
fn check_guides_from(sheet: Sheet, packet: Packet) -> Int {
  books = books_from(packet)
  for book in books {
    var printout = Packet(packet.format)
    for pages in folding_guide(book, steps_to(sheet, packet)) {
      printout = fold_together(printout, book, pages)
    }

    expect books_from(printout).has(book)
  }

  books.size + next_packets(packet).sum(next => check_guides_from(sheet, next))
}

test "someone who has only the folding guide makes the same book, whichever folds it came from" {
  set_time_limit(120s)
  format = each(Format.all)
  expect check_guides_from(Sheet(deal(format, 1)), Packet(format)) > 0
}
