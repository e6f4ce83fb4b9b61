// Chooses what to print, lays a bound book out for printing, and works out how to fold and staple
// it.
import ./book { Book, are_facing, books_from }
import ./packet { Fold, Packet }
import ./paper { Format, Leaf, Panel, Side, Way }
import ./sheet { Sheet }
import ./verdict { bound_book }

pub type Job = puzzle(Sheet) | booklet(Book)

pub fn job_for(sheet: Sheet, bound: read Book?, is_as_dealt: Bool) -> Job {
  // As dealt, it has every printed number, hat and seal, and nothing of the player's or the book's.
  claim if is_as_dealt {
    result is :puzzle(shown) and every panel: Panel {
      shown.page_on(panel) == sheet.puzzle.printed_page(panel)
        and shown.way_of(panel) == sheet.puzzle.printed_way(panel)
        and shown.puzzle.seal_on(panel) == sheet.puzzle.seal_on(panel)
    }
  }

  claim if not is_as_dealt and bound is some(book) { result == :booklet(book) }
  claim if not is_as_dealt and bound is none { result == :puzzle(sheet) }

  if is_as_dealt { return :puzzle(Sheet(sheet.puzzle)) }
  if bound is some(book) { :booklet(book) } else { :puzzle(sheet) }
}

// A page where it's printed, counted from the top left corner of the side that it's on.
pub data Impression { column: Int, row: Int, page: Int, way: Way }

pub fn impose(book: Book, side: Side) -> List<Impression> {
  claim result.size == book.format.leaf_count()
  claim every it in result {
    it == impression_of(book, book.format.panel_at(side, it.column, it.row))
  }

  claim every panel in book.format.panels_on(side) { result.has(impression_of(book, panel)) }

  book.format.panels_on(side).map(panel => impression_of(book, panel))
}

fn impression_of(book: Book, panel: Panel) -> Impression {
  Impression {
    column: book.format.column_of(panel),
    row: panel.leaf.row,
    page: book.page_on(panel),
    way: book.way_of(panel.leaf),
  }
}

// For each fold, two pages that it brings together. That says which crease to fold and which way,
// however the paper is being held.
pub fn folding_guide(book: Book, folds: [Fold]) -> List<(Int, Int)> {
  folds.filter_map(fold => {
    evens = fold.pairs.map(((a, b)) => min(book.page_on(a), book.page_on(b)))
    evens.min().map(even => (even, even + 1))
  })
}

// The staple goes between these. The last fold may be somewhere else, and go round only the outer
// leaves, with the inner ones folded earlier and lying beside it.
pub fn middle_pages(format: Format) -> (Int, Int) { (format.leaf_count(), format.leaf_count() + 1) }

// The book opens at its middle pages, and each leaf is stitched to one on the far side of them, so
// a staple there goes through the stitches of every leaf.
pub proof fn the_staple_holds_every_leaf(packet: Packet, book: Book, leaf: Leaf) {
  require books_from(packet).has(book), book.format.has(leaf)

  spec middle = middle_pages(book.format)
  spec panel = Panel { leaf, side: :front }
  claim are_facing(middle.0, middle.1)
  claim (book.page_on(panel) <= middle.0) == (book.page_on(panel.stitched_to()) >= middle.1)

  // The stitched pairs lie one inside another in the packet, and so in the book, from either cover.
  spec leaves = packet.layers.map(layer => layer.face.leaf)
  spec last = book.format.leaf_count() - 1
  prove every at in 0..=last { leaves[last - at] == leaves[at].stitched_to() }
  prove every at in 0..=last {
    book.rectos[last - at].panel.leaf == book.rectos[at].panel.leaf.stitched_to()
  }
}

// Each side of the printout has the page that the player's sheet has in each place, the same way
// up.
pub proof fn the_printout_matches_the_sheet(
  sheet: Sheet,
  packet: Packet,
  book: Book,
  side: Side,
  column: Int,
  row: Int,
) {
  require bound_book(sheet, packet) == book
  require 0 <= column < book.format.columns, 0 <= row < book.format.rows

  spec panel = sheet.format().panel_at(side, column, row)
  claim any it in impose(book, side) { it.column == column and it.row == row }
  claim every it in impose(book, side) {
    if it.column == column and it.row == row {
      sheet.page_on(panel) == it.page and sheet.way_of(panel) == it.way
    }
  }

  prove book.format.panels_on(side).has(panel)
}

// Held up to the light, each page has the other page of its leaf behind it, the same way up.
pub proof fn the_two_sides_line_up(book: Book, front: Impression, back: Impression) {
  require impose(book, :front).has(front), impose(book, :back).has(back)
  require back.row == front.row, back.column == book.format.columns - 1 - front.column
  claim max(front.page, back.page) == min(front.page, back.page) + 1
  claim min(front.page, back.page) % 2 == 1 and front.way == back.way
}
