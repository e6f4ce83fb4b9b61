import ./examples { filled_as, panel_named }
import ./foldings { all_books, next_packets }
import ./paper { Format }
import ./paper_model { Model, flat_model, layout_of }
import ./puzzle { deal }

// Goes on with every sequence of moves, on the table and in the model together, and returns how
// many were accepted.
fn count_accepted(sheet: Sheet, packet: Packet, model: Model) -> Int {
  layouts = model.layouts()
  is_accepted = bound_book(sheet, packet) is not none
  expect is_accepted == layouts.has(layout_of(sheet.puzzle.answer))

  // These two don't depend on the puzzle, so they hold for all the others of this size.
  expect books_from(packet).map(layout_of).sorted() == layouts.sorted()
  expect packet.folds() == model.folds()

  Int(is_accepted) + model.moves_after(packet.moves)
    .sum(move => count_accepted(sheet, packet.after(move), model.after(move)))
}

test "of all sequences of moves, just those that make the book in real paper are accepted" {
  set_time_limit(120s)
  format = each(Format.all)
  puzzle = deal(format, each(1, 2, 3))
  expect count_accepted(filled_as(puzzle, puzzle.answer), Packet(format), flat_model(format)) > 1
}

const quarto_folds: List<Move> = [:turn_over, :fold(:top, 1), :fold(:left, 1)]

test "one blank, one page on its head or two pages swapped is enough to be refused" {
  puzzle = deal(:quarto, 1)
  packet = folded(:quarto, quarto_folds)
  var sheet = filled_as(puzzle, puzzle.answer)
  expect bound_book(sheet, packet) == puzzle.answer
  (a, d) = (panel_named(:quarto, "back A"), panel_named(:quarto, "back D"))
  match each("blank", "turned", "swapped") {
    "blank" => expect sheet.erase(d)
    "turned" => expect sheet.turn(d)
    else => expect sheet.write(a, 7) and sheet.write(d, 3)
  }

  expect bound_book(sheet, packet) is none
}

test "a book that reads in order is refused if its seals don't face each other" {
  var refused = 0
  for number in 1..=10 {
    puzzle = deal(:sexto, number)
    for book in all_books(:sexto).filter(other => other != puzzle.answer) {
      sheet = filled_as(puzzle, book)
      expect not is_correct(sheet, book)
      refused += Int(sheet.shows(book))
    }
  }

  expect refused > 0
}

// Goes on with every run of folds that might make a book, and returns how many were read as one.
fn check_readings_from(puzzle: Puzzle, packet: Packet) -> Int {
  held = best_reading(puzzle, packet)
    else return next_packets(packet).sum(next => check_readings_from(puzzle, next))
  for panel in packet.format.panels() {
    if puzzle.printed_way(panel) is some(way) { expect held.way_of(panel.leaf) == way }
  }

  1
}

test "right or wrong, a shut packet is held so that no printed hat is the wrong way up" {
  set_time_limit(120s)
  format = each(Format.all)
  expect check_readings_from(deal(format, each(1, 2, 3)), Packet(format)) > 0
}
