// Searches through the ways to fold a sheet.
import ./book { Book, books_from }
import ./packet { Move, Packet }
import ./paper { Format }

// Every different book that a sheet of this size can be folded into.
pub fn all_books(format: Format) -> List<Book> {
  claim every book in result { book.format == format }

  var books = Set<Book>()
  collect_books(Packet(format), edit books)
  books.keys()
}

fn collect_books(packet: Packet, edit books: Set<Book>) {
  proved require every book in books { book.format == packet.format }
  claim every book in books { book.format == packet.format }

  for book in books_from(packet) { _ = books.add(book) }
  for next in next_packets(packet) { collect_books(next, edit books) }
}

// The packet after each fold that's worth trying, with or without turning it over first.
pub fn next_packets(packet: Packet) -> List<Packet> {
  claim every next in result { next.format == packet.format }

  folds = packet.folds().filter(fold => not spoils_spine(packet, fold))
  turned = packet.after(:turn_over)
  folds.map(fold => packet.after(fold)) + folds.map(fold => turned.after(fold))
}

// A book has only one middle. Folding along the stitches while there are still several rows would
// make one for each row.
fn spoils_spine(packet: Packet, move: Move) -> Bool {
  :fold(edge, depth) = move else return false
  edge.is_side() and depth % 2 == 1 and packet.rows > 1
}
