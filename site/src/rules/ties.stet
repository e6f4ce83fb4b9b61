// The steps by which one panel's page gives away another's. They come from the print and the folds,
// and never from the answer.
import ./book { Book, are_facing, page_behind, page_facing }
import ./packet { Fold, Packet }
import ./paper { Format, Panel }
import ./puzzle { Puzzle, Seal }

// The ways in which two panels meet. Two that are pressed together have the number of that fold.
pub type Link = back_to_back | stitched | sealed(Seal) | pressed(fold: Int)

// Two panels that meet have a tie each way.
pub data Tie { link: Link, from: Panel, to: Panel }

// Whether a book's pages are as this tie says that they must be.
pub spec fn Tie.holds_in(self, book: Book) -> Bool {
  if not book.format.has(@from.leaf) or not book.format.has(@to.leaf) { return false }
  (a, b) = (book.page_on(@from), book.page_on(@to))
  match @link {
    :back_to_back => a != b and (a + 1) / 2 == (b + 1) / 2
    :stitched => a + b == book.format.page_count() + 1
    :sealed(_) | :pressed(_) => are_facing(a, b)
  }
}

// Whether this tie can be seen on the flat sheet.
pub spec fn Tie.is_printed_on(self, puzzle: Puzzle) -> Bool {
  puzzle.format().has(@to.leaf) and match @link {
    :back_to_back => @from == @to.behind()
    :stitched => @from == @to.stitched_to()
    :sealed(seal) => puzzle.seal_on(@to) == seal and puzzle.facing_partner(@to) == @from
    :pressed(_) => false
  }
}

// The page at the other end of a link. What would face a cover is just outside the book.
pub fn Link.page_across(self, format: Format, page: Int) -> Int {
  match self {
    :back_to_back => page_behind(page)
    :stitched => format.page_count() + 1 - page
    :sealed(_) | :pressed(_) => page_facing(page)
  }
}

pub fn all_ties(puzzle: Puzzle, packet: Packet) -> List<Tie> {
  claim every tie: Tie {
    result.has(tie)
      == (tie.is_printed_on(puzzle) or any fold in packet.folds_made() { fold_ties(fold).has(tie) })
  }

  claim every tie in result { tie.link is :pressed(_) or tie.is_printed_on(puzzle) }

  flat_ties(puzzle) + packet.folds_made().flat_map(fold => fold_ties(fold))
}

// The ties that need no fold, from the easiest to see.
pub fn flat_ties(puzzle: Puzzle) -> List<Tie> {
  claim every tie: Tie { result.has(tie) == tie.is_printed_on(puzzle) }

  panels = puzzle.format().panels()
  backs = panels.map(to => Tie { link: :back_to_back, from: to.behind(), to })
  stitches = panels.map(to => Tie { link: :stitched, from: to.stitched_to(), to })
  backs + stitches + panels.filter_map(to => seal_tie(puzzle, to))
}

fn seal_tie(puzzle: Puzzle, to: Panel) -> Tie? {
  claim every tie: Tie {
    (result == tie) == (tie.to == to and tie.link is :sealed(_) and tie.is_printed_on(puzzle))
  }

  Tie { link: :sealed(try puzzle.seal_on(to)), from: try puzzle.facing_partner(to), to }
}

// The ties that a fold has made.
pub fn fold_ties(fold: Fold) -> List<Tie> {
  claim every tie in result { tie.link is :pressed(_) }

  link = Link.pressed(fold.number)
  fold.pairs.map(((from, to)) => Tie { link, from, to })
    + fold.pairs.map(((to, from)) => Tie { link, from, to })
}
