import ./book { books_from }
import ./foldings { next_packets }
import ./meetings { steps_to }
import ./paper { Format }
import ./puzzle { deal }

// Finds the fold that brings two pages together, on whichever side of the packet they are.
fn fold_together(packet: Packet, book: Book, pages: (Int, Int)) -> Packet {
  (a, b) = (book.panel_of(pages.0), book.panel_of(pages.1))
  for held in [packet.after(:turn_over), packet] {
    for fold in held.folds().reversed() {
      if held.meetings(fold).any(pair => pair == (a, b) or pair == (b, a)) {
        return held.after(fold)
      }
    }
  }

  panic("no fold brings {pages.0} to {pages.1}")
}

test "someone who has only the folding guide makes the same book" (
  format: Format,
  choices: [u8; 6],
) {
  var packet = Packet(format)
  for choice in choices {
    nexts = next_packets(packet)
    if not nexts.is_empty() { packet = nexts[choice % nexts.size] }
  }

  for book in books_from(packet) {
    var printout = Packet(format)
    for pages in folding_guide(book, steps_to(Sheet(deal(:quarto, 1)), packet)) {
      printout = fold_together(printout, book, pages)
    }

    expect books_from(printout).has(book)
  }
}
