// The pages that follow from what's written and how the sheet is folded. None of this looks at the
// answer, so the pencil follows a wrong guess as readily as a right one.
import ./book { Book }
import ./packet { Packet }
import ./paper { Panel }
import ./puzzle { Puzzle, Seal, fits }
import ./sheet { Sheet }
import ./slips { slips_on }
import ./ties { Tie, flat_ties, fold_ties }

// One step: the page `known` is at the start of a tie, so `page` would be at its end.
pub data Inference { tie: Tie, known: Int, page: Int }

pub type Trouble =
  | two_pages(Inference, other: Int)
  | two_panels(Inference, other: Panel)
  | faces_cover(Inference)
  | stray_seal(Seal, Tie)

// The ink is to blame if it clashes before any fold.
pub type Culprit = ink | fold(number: Int)

pub data Clash { culprit: Culprit, trouble: Trouble }

// Each pencilled page is given by the last step of a shortest way to it.
pub data Pencil { pages: List<Inference> = [], clash: Clash? = none }

pub fn Pencil.on(self, panel: Panel) -> Inference? { @pages.first_where(it => it.tie.to == panel) }

pub fn pencil_for(sheet: Sheet, packet: Packet) -> Pencil {
  claim has_no_page_twice(sheet, result.pages)
  claim if result.clash?.culprit == :ink { result.pages.is_empty() }
  claim if not slips_on(sheet).is_empty() { result == Pencil {} }

  claim if slips_on(sheet).is_empty() and result.clash is none {
    takes_every_step(sheet, result.pages, flat_ties(sheet.puzzle))
      and every fold in packet.folds_made() {
        takes_every_step(sheet, result.pages, fold_ties(fold))
      }
  }

  // It's right about any book that the ink and the folds allow, and so gives none of them away.
  claim every book: Book {
    if is_written_as(sheet, book) and is_folded_as(packet, book) {
      result.clash is none and are_right(result.pages, book)
    }
  }

  if not slips_on(sheet).is_empty() { return Pencil {} }
  prove every book: Book {
    if is_written_as(sheet, book) { all_hold(flat_ties(sheet.puzzle), book) }
  } by {
    flat_ties_hold(sheet, book)
  }

  var ties = flat_ties(sheet.puzzle)
  var pages = follow_further(sheet, [], ties) catch trouble {
    return Pencil { clash: Clash { culprit: :ink, trouble } }
  }

  folds = packet.folds_made()
  for at, fold in folds {
    invariant every done in folds[..at] {
      every tie in fold_ties(done) { ties.has(tie) }
    }

    invariant takes_every_step(sheet, pages, ties)
    invariant every book: Book {
      if is_written_as(sheet, book) and is_folded_as(packet, book) {
        allows(sheet, pages, ties, book)
      }
    }

    ties += fold_ties(fold)
    pages = follow_further(sheet, pages, ties) catch trouble {
      return Pencil { pages, clash: Clash { culprit: :fold(fold.number), trouble } }
    }
  }

  Pencil { pages }
}

// A clash is looked for from the pages that are already pencilled, so that it's told in terms of
// what the player sees. Without one, this starts afresh, since a new tie may give a shorter way.
fn follow_further(sheet: Sheet, pencilled: [Inference], ties: [Tie]) -> List<Inference> {
  claim if succeeds {
    has_no_page_twice(sheet, result) and takes_every_step(sheet, result, ties)
  }

  claim every book: Book {
    if allows(sheet, pencilled, ties, book) { succeeds and are_right(result, book) }
  }

  check_seals(sheet.puzzle, ties)
  _ = follow(sheet, pencilled, ties)
  follow(sheet, [], ties)
}

fn check_seals(puzzle: Puzzle, ties: [Tie]) {
  claim every book: Book {
    if fits(book, puzzle.clues) and all_hold(ties, book) { succeeds }
  }

  for tie in ties {
    if tie.link is :pressed(_)
        and puzzle.seal_on(tie.from) is some(seal)
        and puzzle.facing_partner(tie.from) != tie.to {
      fail Trouble.stray_seal(seal, tie)
    }
  }
}

// Each round takes one step from every page that was known when it began.
fn follow(sheet: Sheet, pencilled: [Inference], ties: [Tie]) -> List<Inference> {
  claim if succeeds { takes_every_step(sheet, result, ties) }
  claim if succeeds and has_no_page_twice(sheet, pencilled) { has_no_page_twice(sheet, result) }
  claim every book: Book {
    if allows(sheet, pencilled, ties, book) { succeeds and are_right(result, book) }
  }

  var found: List<Inference> = pencilled
  loop {
    invariant is_as_sound(sheet, pencilled, ties, found)

    before = copy found
    for at, tie in ties {
      invariant is_as_sound(sheet, pencilled, ties, found)
      invariant found.size > before.size
        or (found == before and takes_every_step(sheet, before, ties[..at]))

      known = page_seen(sheet, before, tie.from) else continue
      add(sheet, edit found, Inference {
        tie,
        known,
        page: tie.link.page_across(sheet.format(), known),
      })
    }

    if found.size == before.size { return found }
  }
}

fn add(sheet: Sheet, edit found: List<Inference>, next: Inference) {
  claim if succeeds {
    found.size > old found.size
      or (found == old found and page_seen(sheet, found, next.tie.to) == next.page)
  }

  claim if has_no_page_twice(sheet, old found) { has_no_page_twice(sheet, found) }
  claim every book: Book {
    if is_written_as(sheet, book) and are_right(old found, book) and next.is_right(book) {
      succeeds and are_right(found, book)
    }
  }

  if not (1 <= next.page <= sheet.format().page_count()) { fail Trouble.faces_cover(next) }
  if page_seen(sheet, found, next.tie.to) is some(other) {
    if other != next.page { fail Trouble.two_pages(next, other) }
  } else if panel_seen(sheet, found, next.page) is some(other) {
    fail Trouble.two_panels(next, other)
  } else {
    found.push(next)
  }
}

// A panel's page, whether it's in print, ink or pencil.
fn page_seen(sheet: Sheet, pencilled: [Inference], panel: Panel) -> Int? {
  sheet.page_on(panel) else pencilled.first_where(it => it.tie.to == panel)?.page
}

fn panel_seen(sheet: Sheet, pencilled: [Inference], page: Int) -> Panel? {
  sheet.panel_of(page) else pencilled.first_where(it => it.page == page)?.tie.to
}

pub fn ink_in(edit sheet: Sheet, packet: Packet) {
  spec before = old sheet
  claim sheet.puzzle == before.puzzle
  claim is_inked_in(before, pencil_for(before, packet).pages, sheet)

  pages = pencil_for(sheet, packet).pages
  for at, it in pages {
    invariant sheet.puzzle == before.puzzle and is_inked_in(before, pages[..at], sheet)

    if sheet.way_of(it.tie.to) is none {
      sheet.set_way(it.tie.to, sheet.puzzle.way_by_hats(it.tie.to))
    }

    sheet.write(it.tie.to, it.page)
  }
}

// Each of these pages is written, by its own hat or else as its row stands, and nothing else
// changes.
spec fn is_inked_in(before: Sheet, pages: [Inference], after: Sheet) -> Bool {
  (every it in pages {
    if before.format().has(it.tie.to.leaf) {
      after.page_on(it.tie.to) == it.page
        and after.way_of(it.tie.to)
          == (before.way_of(it.tie.to) else before.puzzle.way_by_hats(it.tie.to))
    }
  })
    and every panel: Panel {
      pages.any(it => it.tie.to == panel)
        or (after.page_on(panel) == before.page_on(panel)
          and after.way_of(panel) == before.way_of(panel))
    }
}

// Each is a page of the book that isn't written anywhere, and has a blank panel to itself.
spec fn has_no_page_twice(sheet: Sheet, pages: [Inference]) -> Bool {
  every at, it in pages {
    1 <= it.page <= sheet.format().page_count()
      and sheet.page_on(it.tie.to) is none
      and (every panel: Panel { sheet.page_on(panel) != it.page })
      and every earlier in 0..at {
        pages[earlier].page != it.page and pages[earlier].tie.to != it.tie.to
      }
  }
}

// The book agrees with the clues and the ink, and its stitched pages add up as How to play says.
spec fn is_written_as(sheet: Sheet, book: Book) -> Bool {
  book.format == sheet.format() and fits(book, sheet.puzzle.clues) and every panel: Panel {
    if book.format.has(panel.leaf) {
      (sheet.page_on(panel) is none or sheet.page_on(panel) == book.page_on(panel))
        and Tie { link: :stitched, from: panel.stitched_to(), to: panel }.holds_in(book)
    }
  }
}

// The panels that the folds have pressed together all face each other in the book.
spec fn is_folded_as(packet: Packet, book: Book) -> Bool {
  every fold in packet.folds_made() { all_hold(fold_ties(fold), book) }
}

spec fn all_hold(ties: [Tie], book: Book) -> Bool {
  every tie in ties { tie.holds_in(book) }
}

proof fn flat_ties_hold(sheet: Sheet, book: Book) {
  require is_written_as(sheet, book)
  claim all_hold(flat_ties(sheet.puzzle), book)

  prove every tie in flat_ties(sheet.puzzle) { tie.holds_in(book) } by {
    prove tie.is_printed_on(sheet.puzzle)
  }
}

// Each tie that starts at a page ends at the page which follows from it.
spec fn takes_every_step(sheet: Sheet, pages: [Inference], ties: [Tie]) -> Bool {
  every tie in ties {
    if page_seen(sheet, pages, tie.from) is some(known) {
      page_seen(sheet, pages, tie.to) == tie.link.page_across(sheet.format(), known)
    }
  }
}

spec fn Inference.is_right(self, book: Book) -> Bool {
  book.format.has(@tie.to.leaf) and @page == book.page_on(@tie.to)
}

spec fn are_right(pages: [Inference], book: Book) -> Bool {
  every it in pages { it.is_right(book) }
}

spec fn allows(sheet: Sheet, pencilled: [Inference], ties: [Tie], book: Book) -> Bool {
  is_written_as(sheet, book) and are_right(pencilled, book) and all_hold(ties, book)
}

// What's been found has no fault that the pencil didn't start with.
spec fn is_as_sound(sheet: Sheet, pencilled: [Inference], ties: [Tie], found: [Inference]) -> Bool {
  (has_no_page_twice(sheet, found) or not has_no_page_twice(sheet, pencilled))
    and every book: Book {
      if allows(sheet, pencilled, ties, book) { are_right(found, book) }
    }
}
