import ./book { Book, books_from }
import ./foldings { next_packets }
import ./packet { folded }
import ./puzzle { deal }

fn are_true_of(book: Book, ties: [Tie]) -> Bool {
  ties.all(it => it.link.page_across(book.format, book.page_on(it.from)) == book.page_on(it.to))
}

test "a flat sheet ties each panel to its back, its stitches and any seal, as the answer has them" {
  puzzle = deal(each(Format.all), each(1, 2, 3))
  ties = flat_ties(puzzle)
  expect Set.of(ties).size == 2 * puzzle.format().page_count() + 2 * puzzle.facing_pairs().size
  expect are_true_of(puzzle.answer, ties)
}

test "turning over isn't counted as a fold" {
  packet = folded(:quarto, [:turn_over, :fold(:top, 1), :turn_over, :fold(:left, 1)])
  expect packet.folds_made().map(fold_ties).map(ties => (ties[0].link, ties.size))
    == [(Link.pressed(1), 4), (Link.pressed(2), 2)]
}

// Returns how many books it reached.
fn check_ties_from(packet: Packet) -> Int {
  books = books_from(packet)
  for book in books {
    expect packet.folds_made().all(fold => are_true_of(book, fold_ties(fold)))
  }

  books.size + next_packets(packet).sum(check_ties_from)
}

test "by every route to every book, each fold ties only pages that face each other in it" {
  set_time_limit(120s)
  expect check_ties_from(Packet(each(Format.all))) > 0
}
