// The pages that follow from what's written and how the sheet is folded. None of this looks at the
// answer, so the pencil follows a wrong guess as readily as a right one.
import ./packet { Packet }
import ./paper { Format, Panel }
import ./puzzle { Puzzle, Seal }
import ./sheet { Sheet }
import ./slips { slips_on }
import ./ties { Tie, flat_ties, fold_ties }

// One step: the page `known` is at the start of a tie, so `page` would be at its end.
pub data Inference { tie: Tie, known: Int, page: Int }

pub type Trouble =
  | two_pages(Inference, other: Int)
  | two_panels(Inference, other: Panel)
  | faces_cover(Inference)
  | stray_seal(Seal, Tie)

// `fold` is 0 if the ink clashes before any fold.
pub data Clash { fold: Int, trouble: Trouble }

// Each pencilled page is given by the last step of a shortest way to it.
pub data Pencil { pages: List<Inference> = [], clash: Clash? = none }

pub fn Pencil.on(self, panel: Panel) -> Inference? { @pages.first_where(it => it.tie.to == panel) }

pub fn pencil_for(sheet: Sheet, packet: Packet) -> Pencil {
  if not slips_on(sheet).is_empty() { return Pencil {} }
  var pages = List<Inference>(), ties = List<Tie>()
  for fold, added in [flat_ties(sheet.puzzle)] + fold_ties(packet) {
    ties += added
    pages = follow_further(sheet, pages, ties) catch trouble {
      return Pencil { pages, clash: Clash { fold, trouble } }
    }
  }

  Pencil { pages }
}

// A clash is looked for from the pages that are already pencilled, so that it's told in terms of
// what the player sees. Without one, this starts afresh, since a new tie may give a shorter way.
fn follow_further(sheet: Sheet, pencilled: [Inference], ties: [Tie]) -> List<Inference> {
  check_seals(sheet.puzzle, ties)
  _ = follow(sheet, pencilled, ties)
  follow(sheet, [], ties)
}

fn check_seals(puzzle: Puzzle, ties: [Tie]) {
  for tie in ties {
    if tie.link is :pressed(_)
        and puzzle.seal_on(tie.from) is some(seal)
        and puzzle.facing_partner(tie.from) != tie.to {
      fail Trouble.stray_seal(seal, tie)
    }
  }
}

// Each round takes one step from every page that was known when it began.
fn follow(sheet: Sheet, pencilled: [Inference], ties: [Tie]) -> List<Inference> {
  var found: List<Inference> = pencilled
  loop {
    before = copy found
    for tie in ties {
      known = page_seen(sheet, before, tie.from) else continue
      add(sheet, edit found, Inference {
        tie,
        known,
        page: tie.link.page_across(sheet.format(), known),
      })
    }

    if found.size == before.size { return found }
  }
}

fn add(sheet: Sheet, edit found: List<Inference>, next: Inference) {
  if not (1 <= next.page <= sheet.format().page_count()) { fail Trouble.faces_cover(next) }
  if page_seen(sheet, found, next.tie.to) is some(other) {
    if other != next.page { fail Trouble.two_pages(next, other) }
  } else if panel_seen(sheet, found, next.page) is some(other) {
    fail Trouble.two_panels(next, other)
  } else {
    found.push(next)
  }
}

// A panel's page, whether it's in print, ink or pencil.
fn page_seen(sheet: Sheet, pencilled: [Inference], panel: Panel) -> Int? {
  sheet.page_on(panel) else pencilled.first_where(it => it.tie.to == panel)?.page
}

fn panel_seen(sheet: Sheet, pencilled: [Inference], page: Int) -> Panel? {
  sheet.panel_of(page) else pencilled.first_where(it => it.page == page)?.tie.to
}

pub fn ink_in(edit sheet: Sheet, packet: Packet) {
  for it in pencil_for(sheet, packet).pages {
    if sheet.way_of(it.tie.to) is none {
      sheet.set_way(it.tie.to, sheet.puzzle.way_by_hats(it.tie.to))
    }

    sheet.write(it.tie.to, it.page)
  }
}
