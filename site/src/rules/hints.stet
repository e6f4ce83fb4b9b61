// Hints, which show two panels that have to meet in the finished book.
import ./book { Book, are_facing, books_from, page_facing }
import ./foldings { next_packets }
import ./packet { Move, Packet }
import ./paper { Panel }
import ./sheet { Sheet }

// The ways in which two panels meet, from the easiest to see.
pub type Link = back_to_back | stitched | face_to_face

pub type Hint =
  | mistake(Panel)
  | page(link: Link, known: Panel, blank: Panel)
  | fold(next: Move, a: Panel, b: Panel)
  | unfold

// The two panels that a hint is about, if it's about two.
pub fn Hint.pair(self) -> (Panel, Panel)? {
  if self is :page(_, a, b) | :fold(_, a, b) { (a, b) } else { none }
}

// A hint is about the chosen panel if that's blank and meets a filled one.
pub fn hint_for(sheet: Sheet, packet: Packet, chosen: Panel) -> Hint? {
  claim if result is some(:mistake(panel)) { sheet.contradicts(sheet.puzzle.answer, panel) }
  claim (result is some(:mistake(_))) == not sheet.is_right_so_far()
  claim if result is some(:page(link, known, blank)) {
    meet_in(sheet.puzzle.answer, link, known, blank)
      and sheet.page_on(known) == sheet.puzzle.answer.page_on(known)
      and sheet.page_on(blank) is none
  }

  claim if result is some(:fold(_, _, _) | :unfold) { sheet.shows(sheet.puzzle.answer) }
  claim if result == :unfold { is_dead_end(packet, sheet.puzzle.answer) }

  answer = sheet.puzzle.answer
  panels = answer.format.panels()
  if panels.first_where(it => sheet.contradicts(answer, it)) is some(wrong) {
    return :mistake(wrong)
  }

  blanks = panels.filter(panel => sheet.page_on(panel) is none)
  if blanks.is_empty() { return fold_hint(packet, answer) }
  page_hint(sheet, blanks.filter(panel => panel == chosen)) else page_hint(sheet, blanks)
}

spec fn meet_in(book: Book, link: Link, a: Panel, b: Panel) -> Bool {
  match link {
    :back_to_back => a.leaf == b.leaf and a.side != b.side
    :stitched => a == b.stitched_to()
    :face_to_face => are_facing(book.page_on(a), book.page_on(b))
  }
}

fn page_hint(sheet: Sheet, blanks: [Panel]) -> Hint? {
  claim result is none
    or (result is some(:page(link, known, blank))
      and meet_in(sheet.puzzle.answer, link, known, blank)
      and sheet.page_on(known) is not none
      and blanks.has(blank))

  for link in Link.all {
    for blank in blanks {
      known = linked(sheet.puzzle.answer, link, blank) else continue
      if sheet.page_on(known) is not none { return :page(link, known, blank) }
    }
  }

  none
}

fn linked(book: Book, link: Link, panel: Panel) -> Panel? {
  claim if result is some(other) { meet_in(book, link, other, panel) }

  if link == :back_to_back { return panel.behind() }
  if link == :stitched { return panel.stitched_to() }
  page = page_facing(book.page_on(panel))
  if 1 <= page <= book.format.page_count() { book.panel_of(page) } else { none }
}

// It carries on from the player's own folds if there's any way to, and is none once they're done.
fn fold_hint(packet: Packet, answer: Book) -> Hint? {
  claim result is none | some(:fold(_, _, _) | :unfold)
  claim if result == :unfold { is_dead_end(packet, answer) }

  finished = folded_into(packet, answer) else return :unfold
  moves = finished.moves[packet.moves.size..]
  next = try moves.first()
  pairs = if next == :turn_over {
    packet.after(next).meetings(moves[1])
  } else {
    packet.meetings(next)
  }

  (a, b) = try pairs.first()
  :fold(next, a, b)
}

fn folded_into(packet: Packet, answer: Book) -> Packet? {
  claim if result is some(finished) {
    books_from(finished).has(answer)
  } else {
    is_dead_end(packet, answer)
  }

  if books_from(packet).has(answer) { return packet }
  nexts = next_packets(packet)
  for at, next in nexts {
    invariant every tried in nexts[..at] { is_dead_end(tried, answer) }

    if folded_into(next, answer) is some(finished) { return finished }
  }

  prove every route: List<Packet> { not leads_to(route, packet, answer) } by {
    if leads_to(route, packet, answer) and route.size > 1 {
      // A route's first step would be one of those that were tried, and they were all dead ends.
      prove nexts.has(route[1])
      prove is_dead_end(route[1], answer)
      prove leads_to(route[1..], route[1], answer)
    }
  }

  none
}

// No run of the folds that are worth trying makes this packet into the book.
spec fn is_dead_end(packet: Packet, book: Book) -> Bool {
  every route: List<Packet> { not leads_to(route, packet, book) }
}

spec fn leads_to(route: [Packet], start: Packet, book: Book) -> Bool {
  route.size > 0
    and route[0] == start
    and books_from(route[route.size - 1]).has(book)
    and every at in 1..route.size { next_packets(route[at - 1]).has(route[at]) }
}

// Puts a panel right: a wrong page is rubbed out, a wrong hat is turned, and a blank gets its page.
pub fn put_right(edit sheet: Sheet, panel: Panel, soaks_through: Bool) {
  spec answer = (old sheet).puzzle.answer
  claim not sheet.contradicts(answer, panel)
  claim if (old sheet).is_right_so_far() { sheet.agrees_with(answer, panel) }
  claim if (old sheet).is_right_so_far() and soaks_through {
    sheet.agrees_with(answer, panel.behind())
  }

  // It never spoils a page that's right.
  claim every other: Panel {
    if answer.format.has(other.leaf) and (old sheet).agrees_with(answer, other) {
      sheet.agrees_with(answer, other)
    }
  }

  // Mending a mistake moves no page on any other panel.
  claim if (old sheet).contradicts(answer, panel) {
    every other: Panel {
      other == panel or sheet.page_on(other) == (old sheet).page_on(other)
    }
  }

  (page, way) = (sheet.puzzle.answer.page_on(panel), sheet.puzzle.answer.way_of(panel.leaf))
  if sheet.page_on(panel) is some(written) and written != page {
    sheet.erase(panel)
  } else if sheet.contradicts(sheet.puzzle.answer, panel) {
    sheet.set_way(panel, way)
    if soaks_through { sheet.soak_hat_through(panel) }
  } else {
    sheet.write(panel, page)
    sheet.set_way(panel, way)
    if soaks_through { sheet.soak_through(panel) }
  }
}
