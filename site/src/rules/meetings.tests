import ./book { are_facing, books_from }
import ./examples { first_sheet_with, panel_named }
import ./foldings { next_packets }
import ./packet { Packet }
import ./paper { Format }
import ./puzzle { deal }

// The first quarto has a 5 on front B, and seals on back B and back D.
fn fit_after(writings: [(Str, Int)], a: Str, b: Str) -> Fit {
  sheet = first_sheet_with(:quarto, writings)
  fit_of(sheet, panel_named(:quarto, a), panel_named(:quarto, b))
}

expect fit_after([], "front A", "front B") == :unknown
expect fit_after([("front A", 4)], "front A", "front B") == :right
expect fit_after([("front A", 6)], "front A", "front B") == :wrong
expect fit_after([("front A", 4)], "front D", "front B") == :wrong
expect fit_after([("front C", 1)], "front A", "front C") == :wrong
expect fit_after([("front D", 8)], "front D", "front C") == :wrong
expect fit_after([], "back D", "back B") == :right
expect fit_after([], "back A", "back B") == :wrong

test "between them, a book's folds bring together each of its facing pairs" (
  format: Format,
  choices: [u8; 6],
) {
  var packet = Packet(format)
  for choice in choices {
    nexts = next_packets(packet)
    if not nexts.is_empty() { packet = nexts[choice % nexts.size] }
  }

  pairs = packet.folds_made().flat_map(fold => fold.pairs)
  meetings = meetings_of(Sheet(deal(:quarto, 1)), pairs)
  expect meetings.size == format.leaf_count() - 1
  for book in books_from(packet) {
    expect meetings.all(it => are_facing(book.page_on(it.a), book.page_on(it.b)))
  }
}
