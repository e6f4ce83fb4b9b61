// Decides whether the player's folds and numbers make the book.
import ./book { Book, books_from }
import ./packet { Move, Packet, folded }
import ./puzzle { Puzzle, every_clue_can_be_seen, fits, fits_print }
import ./sheet { Sheet }

// The book that's bound, if there is one. This goes by what a reader would find in the folded
// sheet, and never looks at the puzzle's answer or at which folds were made.
pub fn bound_book(sheet: Sheet, packet: Packet) -> Book? {
  claim (result is not none) == any book in books_from(packet) { is_correct(sheet, book) }
  claim if result is some(book) { books_from(packet).has(book) and is_correct(sheet, book) }

  books_from(packet).first_where(book => is_correct(sheet, book))
}

fn is_correct(sheet: Sheet, book: Book) -> Bool {
  claim result == (sheet.shows(book) and fits_print(book, sheet.puzzle))

  prove if book.format == sheet.format() {
    fits_print(book, sheet.puzzle) == fits(book, sheet.puzzle.clues)
  } by {
    every_clue_can_be_seen(sheet.puzzle, book)
  }

  sheet.shows(book) and fits(book, sheet.puzzle.clues)
}

// How a sound packet is best held: the way in which fewer of the clues come out wrong.
pub fn best_reading(puzzle: Puzzle, packet: Packet) -> Book? {
  claim if result is some(held) {
    books_from(packet).has(held)
  } else {
    books_from(packet).is_empty()
  }

  // Folds that make the book are read as that book.
  claim every book in books_from(packet) {
    if fits(book, puzzle.clues) { result is some(held) and fits(held, puzzle.clues) }
  }

  books_from(packet).min_by(book => broken_clues(puzzle, book))
}

fn broken_clues(puzzle: Puzzle, book: Book) -> Int {
  claim result >= 0 and (result == 0) == fits(book, puzzle.clues)

  puzzle.clues.count(clue => not clue.is_true_of(book))
}

// Whatever the folds were, if they make the puzzle's book and the sheet is filled in to match, it's
// accepted.
pub proof fn any_right_folds_are_accepted(sheet: Sheet, moves: List<Move>) {
  spec packet = folded(sheet.format(), moves)

  require books_from(packet).has(sheet.puzzle.answer), sheet.shows(sheet.puzzle.answer)

  claim bound_book(sheet, packet) is not none
}

// Someone who turns to any page of an accepted book finds that number, the right way up.
pub proof fn a_bound_book_reads_in_order(sheet: Sheet, packet: Packet, book: Book, page: Int) {
  require bound_book(sheet, packet) == book, 1 <= page <= book.format.page_count()
  claim sheet.page_on(book.panel_of(page)) == page
  claim sheet.way_of(book.panel_of(page)) == book.rectos[(page - 1) / 2].way
}
