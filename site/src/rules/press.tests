import ./book { books_from }
import ./examples { fold_together }
import ./foldings { next_packets }
import ./paper { Format }
import ./paper_model { flat_model }

// Goes on with every run of folds that might make a book, and returns how many books were made.
fn check_guides_from(packet: Packet) -> Int {
  books = books_from(packet)
  for book in books {
    var printout = Packet(packet.format)
    for pages in folding_guide(book, packet.folds_made()) {
      printout = fold_together(printout, book, pages)
    }

    expect books_from(printout).has(book)
    var paper = flat_model(packet.format)
    for move in printout.moves { paper = paper.after(move) }
    (even, odd) = middle_pages(packet.format)
    between = (book.panel_of(even).leaf, book.panel_of(odd).leaf)
    expect paper.leaves_stapled(between, true) == packet.format.leaf_count()
  }

  books.size + next_packets(packet).sum(check_guides_from)
}

test "the folding guide makes the same book, with every leaf stapled, whichever folds it came from" {
  set_time_limit(120s)
  format = each(Format.all)
  expect check_guides_from(Packet(format)) > 0
}
