import ./book { books_from }
import ./examples { fold_together }
import ./foldings { next_packets }
import ./meetings { steps_to }
import ./paper { Format }
import ./puzzle { deal }

// Goes on with every run of folds that might make a book, and returns how many books were made.
fn check_guides_from(sheet: Sheet, packet: Packet) -> Int {
  books = books_from(packet)
  for book in books {
    var printout = Packet(packet.format)
    for pages in folding_guide(book, steps_to(sheet, packet)) {
      printout = fold_together(printout, book, pages)
    }

    expect books_from(printout).has(book)
  }

  books.size + next_packets(packet).sum(next => check_guides_from(sheet, next))
}

test "someone who has only the folding guide makes the same book, whichever folds it came from" {
  set_time_limit(120s)
  format = each(Format.all)
  expect check_guides_from(Sheet(deal(format, 1)), Packet(format)) > 0
}
