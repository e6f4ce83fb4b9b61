// Hints, which show two panels that have to meet in the finished book.
import ./book { Book, are_facing, books_from }
import ./foldings { next_packets }
import ./packet { Move, Packet }
import ./paper { Panel }
import ./sheet { Sheet }
import ./ties { Tie, all_ties }

// A page hint is a tie from a filled panel to a blank one.
pub type Hint = mistake(Panel) | page(Tie) | fold(next: Move, a: Panel, b: Panel) | unfold | ink_in

// The two panels that a hint is about, if it's about two.
pub fn Hint.pair(self) -> (Panel, Panel)? {
  match self {
    :page(tie) => (tie.from, tie.to)
    :fold(_, a, b) => (a, b)
    else => none
  }
}

// What's wrong comes before what to do next, and a page before a fold. The pencil already shows
// every page that a hint could give.
pub fn hint_for(sheet: Sheet, packet: Packet, chosen: Panel, shows_pencil: Bool = false) -> Hint? {
  claim if result is some(:mistake(panel)) { sheet.contradicts(sheet.puzzle.answer, panel) }
  claim (result is some(:mistake(_))) == not sheet.is_right_so_far()
  claim if result is some(:page(tie)) {
    meets_in(sheet.puzzle.answer, tie)
      and sheet.page_on(tie.from) == sheet.puzzle.answer.page_on(tie.from)
      and sheet.page_on(tie.to) is none
  }

  claim if result == :unfold { is_dead_end(packet, sheet.puzzle.answer) }

  // A page's reason is one that the player can see, and no fold is asked for while there is one.
  claim if result is some(:page(tie)) { not shows_pencil and is_next_step(sheet, packet, tie) }

  claim every tie: Tie {
    if not shows_pencil and is_next_step(sheet, packet, tie) {
      result is some(:mistake(_) | :unfold)
        or (result is some(:page(given)) and (given.to == chosen or tie.to != chosen))
    }
  }

  answer = sheet.puzzle.answer
  panels = answer.format.panels()
  if panels.first_where(it => sheet.contradicts(answer, it)) is some(wrong) {
    return :mistake(wrong)
  }

  folding = fold_hint(packet, answer)
  if folding == :unfold { return folding }
  if not shows_pencil { return page_hint(sheet, packet, chosen) else folding }
  if folding is none and sheet.blank_count() > 0 { :ink_in } else { folding }
}

spec fn meets_in(book: Book, tie: Tie) -> Bool {
  (a, b) = (tie.from, tie.to)
  book.format.has(a.leaf) and book.format.has(b.leaf) and match tie.link {
    :back_to_back => a.leaf == b.leaf and a.side != b.side
    :stitched => a == b.stitched_to()
    :sealed(_) | :pressed(_) => are_facing(book.page_on(a), book.page_on(b))
  }
}

spec fn is_next_step(sheet: Sheet, packet: Packet, tie: Tie) -> Bool {
  all_ties(sheet.puzzle, packet).has(tie)
    and sheet.page_on(tie.from) is not none
    and sheet.page_on(tie.to) is none
}

// A blank that's one step from a filled panel, by the easiest link. The chosen panel comes first.
fn page_hint(sheet: Sheet, packet: Packet, chosen: Panel) -> Hint? {
  claim result is none
    or (result is some(:page(given))
      and meets_in(sheet.puzzle.answer, given)
      and is_next_step(sheet, packet, given))

  claim every tie: Tie {
    if is_next_step(sheet, packet, tie) {
      result is some(:page(given)) and (given.to == chosen or tie.to != chosen)
    }
  }

  ties = all_ties(sheet.puzzle, packet)
  open = ties.filter(it => sheet.page_on(it.from) is not none and sheet.page_on(it.to) is none)
  tie = try (open.first_where(it => it.to == chosen) else open.first())
  prove ties.has(tie)
  answer = sheet.puzzle.answer
  if tie.link is :pressed(_) and not are_facing(answer.page_on(tie.from), answer.page_on(tie.to)) {
    panic("folds that can make the book only press its facing pages together")
  }

  :page(tie)
}

// It carries on from the player's own folds if there's any way to, and is none once they're done.
fn fold_hint(packet: Packet, answer: Book) -> Hint? {
  claim result is none | some(:fold(_, _, _) | :unfold)
  claim if result == :unfold { is_dead_end(packet, answer) }

  finished = folded_into(packet, answer) else return :unfold
  moves = finished.moves[packet.moves.size..]
  next = try moves.first()
  pairs = if next == :turn_over {
    packet.after(next).meetings(moves[1])
  } else {
    packet.meetings(next)
  }

  (a, b) = try pairs.first()
  :fold(next, a, b)
}

fn folded_into(packet: Packet, answer: Book) -> Packet? {
  claim if result is some(finished) {
    books_from(finished).has(answer)
  } else {
    is_dead_end(packet, answer)
  }

  if books_from(packet).has(answer) { return packet }
  nexts = next_packets(packet)
  for at, next in nexts {
    invariant every tried in nexts[..at] { is_dead_end(tried, answer) }

    if folded_into(next, answer) is some(finished) { return finished }
  }

  prove every route: List<Packet> { not leads_to(route, packet, answer) } by {
    if leads_to(route, packet, answer) and route.size > 1 {
      // A route's first step would be one of those that were tried, and they were all dead ends.
      prove nexts.has(route[1])
      prove is_dead_end(route[1], answer)
      prove leads_to(route[1..], route[1], answer)
    }
  }

  none
}

// No run of the folds that are worth trying makes this packet into the book.
spec fn is_dead_end(packet: Packet, book: Book) -> Bool {
  every route: List<Packet> { not leads_to(route, packet, book) }
}

spec fn leads_to(route: [Packet], start: Packet, book: Book) -> Bool {
  route.size > 0
    and route[0] == start
    and books_from(route[route.size - 1]).has(book)
    and every at in 1..route.size { next_packets(route[at - 1]).has(route[at]) }
}

// Puts a panel right: a wrong page is rubbed out, a wrong hat is turned, and a blank gets its page.
pub fn put_right(edit sheet: Sheet, panel: Panel, soaks_through: Bool) {
  spec answer = (old sheet).puzzle.answer
  claim not sheet.contradicts(answer, panel)
  claim if (old sheet).is_right_so_far() { sheet.agrees_with(answer, panel) }
  claim if (old sheet).is_right_so_far() and soaks_through {
    sheet.agrees_with(answer, panel.behind())
  }

  // It never spoils a page that's right.
  claim every other: Panel {
    if answer.format.has(other.leaf) and (old sheet).agrees_with(answer, other) {
      sheet.agrees_with(answer, other)
    }
  }

  // Mending a mistake moves no page on any other panel.
  claim if (old sheet).contradicts(answer, panel) {
    every other: Panel {
      other == panel or sheet.page_on(other) == (old sheet).page_on(other)
    }
  }

  (page, way) = (sheet.puzzle.answer.page_on(panel), sheet.puzzle.answer.way_of(panel.leaf))
  if sheet.page_on(panel) is some(written) and written != page {
    sheet.erase(panel)
  } else if sheet.contradicts(sheet.puzzle.answer, panel) {
    sheet.set_way(panel, way)
    if soaks_through { sheet.soak_hat_through(panel) }
  } else {
    sheet.write(panel, page)
    sheet.set_way(panel, way)
    if soaks_through { sheet.soak_through(panel) }
  }
}
