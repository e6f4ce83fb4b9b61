// What each fold presses together, and whether the player's own sheet says that it should.
import ./book { are_facing, page_facing }
import ./paper { Panel }
import ./sheet { Sheet }

pub type Fit = right | wrong | unknown

// Two panels that a fold leaves face to face. No later fold can part them, so they'll be facing
// pages in the book.
pub data Meeting { a: Panel, b: Panel, fit: Fit }

pub fn meetings_of(sheet: Sheet, pairs: [(Panel, Panel)]) -> List<Meeting> {
  pairs.map(((a, b)) => Meeting { a, b, fit: fit_of(sheet, a, b) })
}

fn fit_of(sheet: Sheet, a: Panel, b: Panel) -> Fit {
  // While the sheet has no mistake, a tick or a cross is true of the answer.
  claim if can_be_trusted(sheet, a, b) and result != :unknown {
    (result == :right) == do_face(sheet, a, b)
  }

  says = wants(sheet, a, b) + wants(sheet, b, a)
  if says.has(false) { :wrong } else if says.has(true) { :right } else { :unknown }
}

// What a panel's seal and its page each say about its facing another, if they say anything.
fn wants(sheet: Sheet, panel: Panel, other: Panel) -> List<Bool> {
  claim if can_be_trusted(sheet, panel, other) {
    every said in result { said == do_face(sheet, panel, other) }
  }

  var says = List<Bool>()
  if sheet.puzzle.facing_partner(panel) is some(partner) { says.push(partner == other) }
  page = sheet.page_on(panel) else return says
  wanted = page_facing(page)
  is_cover = not (1 <= wanted <= sheet.format().page_count())
  if is_cover or sheet.page_on(other) is not none or sheet.panel_of(wanted) is not none {
    says.push(sheet.page_on(other) == wanted)
  }

  says
}

spec fn can_be_trusted(sheet: Sheet, a: Panel, b: Panel) -> Bool {
  sheet.is_right_so_far() and sheet.format().has(a.leaf) and sheet.format().has(b.leaf)
}

spec fn do_face(sheet: Sheet, a: Panel, b: Panel) -> Bool {
  are_facing(sheet.puzzle.answer.page_on(a), sheet.puzzle.answer.page_on(b))
}
