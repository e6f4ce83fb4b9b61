import ./book { books_from }
import ./examples { first_sheet_with }
import ./foldings { next_packets }
import ./packet { Move, folded }
import ./paper { Format }
import ./puzzle { deal, deal_each }

// The first sexto has an 11 on front B, and seals on back D and back F.
fn pencil_after(writings: [(Str, Int)], moves: [Move]) -> Pencil {
  pencil_for(first_sheet_with(:sexto, writings), folded(:sexto, moves))
}

expect pencil_after([], []).pages.map(it => it.page) == [12, 2, 1]
expect pencil_after([("front A", 4)], []) == Pencil {}
expect pencil_after([("back A", 3)], []).clash?.trouble is some(:two_pages(_, 4))
expect pencil_after([("front E", 2)], []).clash?.trouble is some(:two_panels(_, _))
expect pencil_after([], [:turn_over, :fold(:top, 1)]).clash?.trouble is some(:stray_seal(:moon, _))
expect pencil_after([], [:fold(:top, 1), :fold(:left, 1)]).clash?.trouble is some(:faces_cover(_))

// A slow account of the pencil, as README.md describes it. It gives every page that any steps put
// on any panel, with the fewest steps that it takes, and only afterward looks for a clash.
type Reach = Map<(Panel, Int), Int>

fn reach(sheet: Sheet, pressed: [(Panel, Panel)]) -> Reach {
  (panels, last) = (sheet.format().panels(), sheet.format().page_count())
  facing = sheet.puzzle.facing_pairs() + pressed
  var reached = Reach(), queue = Deque<(Panel, Int, Int)>()
  for panel in panels {
    if sheet.page_on(panel) is some(page) { queue.push_back((panel, page, 0)) }
  }

  while queue.pop_front() is some((panel, page, steps)) {
    if reached.has((panel, page)) { continue }
    reached[(panel, page)] = steps
    if page < 1 or page > last { continue }
    up = if page % 2 == 1 { 1 } else { -1 }
    queue.push_back((panel.behind(), page + up, steps + 1))
    queue.push_back((panel.stitched_to(), last + 1 - page, steps + 1))
    for (a, b) in facing {
      if a == panel { queue.push_back((b, page - up, steps + 1)) }
      if b == panel { queue.push_back((a, page - up, steps + 1)) }
    }
  }

  reached
}

fn clashes(sheet: Sheet, pressed: [(Panel, Panel)]) -> Bool {
  places = reach(sheet, pressed).keys()
  places.any(a => places.any(b => (a.0 == b.0) != (a.1 == b.1)))
    or places.any(it => it.1 < 1 or it.1 > sheet.format().page_count())
    or pressed.any(((a, b)) => sheet.puzzle.seal_on(a) != sheet.puzzle.seal_on(b))
}

// What's reached before the first clash, and what clashes.
fn model(sheet: Sheet, moves: [Move]) -> (Reach, Culprit?) {
  if not slips_on(sheet).is_empty() { return (Reach(), none) }
  if clashes(sheet, []) { return (Reach(), :ink) }
  var pressed = List<(Panel, Panel)>()
  for at, move in moves {
    more = pressed + folded(sheet.format(), moves[..at]).meetings(move)
    if clashes(sheet, more) {
      return (reach(sheet, pressed), :fold(moves[..at + 1].count(it => it != :turn_over)))
    }

    pressed = more
  }

  (reach(sheet, pressed), none)
}

type Guesses = List<(u8, u8)> where it.size <= 4
type Choices = List<u8> where it.size <= 8

test "the pencil matches a slow model, whatever is guessed and folded" (
  format: Format,
  number: u32,
  guesses: Guesses,
  choices: Choices,
) {
  set_time_limit(120s)
  var sheet = Sheet(deal(format, number)), packet = Packet(format)
  for choice in choices {
    packet = packet.after(packet.folds().get(choice % 9) else :turn_over)
  }

  check_against_model(sheet, packet)
  for (place, page) in guesses {
    panel = format.panels()[place % format.page_count()]
    sheet.write(panel, page % format.page_count() + 1)
    check_against_model(sheet, packet)

    // A red panel would hide what the later guesses do.
    if not slips_on(sheet).is_empty() { sheet.erase(panel) }
  }
}

fn check_against_model(sheet: Sheet, packet: Packet) {
  (pencil, (reached, culprit)) = (pencil_for(sheet, packet), model(sheet, packet.moves))
  expect pencil.clash?.culprit == culprit
  expect pencil.pages.size == reached.count((_, steps) => steps > 0)
  for place, steps in reached {
    if steps == 0 { continue }
    last = pencil.on(place.0) else panic("page {place.1} isn't pencilled")
    expect last.page == place.1 and reached.get((last.tie.from, last.known)) == steps - 1
  }
}

// Returns whether the book can still be made from this packet.
fn check_routes_from(sheet: Sheet, packet: Packet) -> Bool {
  answer = sheet.puzzle.answer
  is_done = books_from(packet).has(answer)
  if not is_done and next_packets(packet).count(it => check_routes_from(sheet, it)) == 0 {
    return false
  }

  pencil = pencil_for(sheet, packet)
  expect pencil.clash is none and pencil.pages.all(it => it.page == answer.page_on(it.tie.to))
  var inked = copy sheet
  ink_in(edit inked, packet)
  expect not answer.format.panels().any(panel => inked.contradicts(answer, panel))
  expect not is_done or inked.shows(answer)
  check_against_model(sheet, packet)
  true
}

test "on every route to the book, right ink gets right pencil and no clash, and ends with it all" {
  set_time_limit(120s)
  format = each(Format.all)
  for inked, puzzle in deal_each(format, [1, 2, 3, 4, 5, 6]) {
    var sheet = Sheet(puzzle)
    for panel in format.panels()[..inked / 2] { sheet.write(panel, puzzle.answer.page_on(panel)) }
    for panel in format.panels()[..inked] { sheet.set_way(panel, puzzle.answer.way_of(panel.leaf)) }
    expect check_routes_from(sheet, Packet(format))
  }
}
