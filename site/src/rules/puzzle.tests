import codec
import sha256

fn numbers_in(puzzle: Puzzle) -> Int { puzzle.clues.count(clue => clue is :number(_, _, _)) }

test "a puzzle has one answer, clues of every kind, and few of its numbers" {
  set_time_limit(120s)
  format = each(Format.all)
  books = all_books(format)
  for number in 1..=40 {
    puzzle = deal(format, number)
    expect puzzle.format() == format
    expect books.filter(book => fits(book, puzzle.clues)) == [puzzle.answer]
    expect 1 <= numbers_in(puzzle) <= format.page_count() / 4
    expect not puzzle.facing_pairs().is_empty()
    expect puzzle.clues.any(clue => clue is :upside_down(_))
  }
}

test "any number deals a puzzle, and the same one each time" (number: Int) {
  expect deal(:sexto, number) == deal(:sexto, number)
}

test "the sheets of one size differ" {
  answers = List.filled_by(10, number => deal(:duodecimo, number + 1).answer)
  expect Set.of(answers).size >= 8
}

expect are_facing(2, 3) and are_facing(7, 6)
expect not are_facing(1, 2) and not are_facing(4, 4) and not are_facing(2, 5)

// A puzzle's clues, and then its answer's pages as they're read across the front and the back.
fn written_out(puzzle: Puzzle) -> List<Text> {
  (format, answer) = (puzzle.format(), puzzle.answer)
  clues = puzzle.clues.map(clue => match clue {
    :number(panel, page, way) => "{format.name_of(panel)} is {page}{mark_for(way)}"
    :upside_down(panel) => "{format.name_of(panel)} is v"
    :facing(a, b) => "{format.name_of(a)} faces {format.name_of(b)}"
  })

  pages = format.panels().map(it => "{answer.page_on(it)}{mark_for(answer.way_of(it.leaf))}")
  clues + [pages.join(" ")]
}

fn mark_for(way: Way) -> Str {
  if way == :upright { "" } else { "v" }
}

// It covers sheets 0 to 100, and three more up to the highest number that can be saved.
fn fingerprint(format: Format) -> Text {
  numbers = List.filled_by(101, number => number) + [1000, 65536, 4294967295]
  sheets = numbers.map(number => written_out(deal(format, number)).join(", "))
  codec.hex(sha256.sha256(sheets.join("\n")))[..16]
}

// A save holds a sheet's number and not its clues. So if either of these fails, people's saved work
// would be put on a different puzzle. Undo the change, and leave what's expected here alone.
test "the first sheet of each size is the one that everyone has been dealt" {
  expect written_out(deal(:quarto, 1))
    == ["back B faces back D", "front B is 5", "front C is v", "4 5 1v 8v 6 3 7v 2v"]
  expect written_out(deal(:sexto, 1))
    == ["back F faces back D", "front B is 11", "back C is v", "2 11 3v 10v 6 7 12 1 9v 4v 8 5"]
  expect written_out(deal(:octavo, 1)) == [
    "back C faces back E",
    "back H is 8",
    "front D is 6v",
    "front B is v",
    "15v 2v 11v 6v 14 3 10 7 5v 12v 1v 16v 8 9 4 13",
  ]
  expect written_out(deal(:duodecimo, 1)) == [
    "back A faces front I",
    "back F faces back G",
    "front L is 24v",
    "front B is 6v",
    "front J is v",
    "19v 6v 11v 14v 18 7 10 15 21v 4v 1v 24v 13v 12v 5v 20v 16 9 8 17 23v 2v 3v 22v",
  ]
  expect written_out(deal(:sextodecimo, 1)) == [
    "front H faces front E",
    "front P faces front L",
    "front A faces front D",
    "back J is 24",
    "front K is 18",
    "back N is v",
    "front O is v",
    "back E is 8v",
    "2 31 30 3 7v 26v 27v 6v 10 23 18 15 11v 22v 19v 14v 4 29 32 1 5v 28v 25v 8v 16 17 24 9 13v 20v 21v 12v",
  ]
}

test "the later sheets are too" {
  set_time_limit(120s)
  (format, expected) = each(
    (Format.quarto, "ed3669e62dce64db"),
    (Format.sexto, "1e5d0f0518ba8973"),
    (Format.octavo, "a104f4bb5c2211f2"),
    (Format.duodecimo, "4cc53197d3fb2bd2"),
    (Format.sextodecimo, "5c56c5de9d3f92e3"),
  )

  expect fingerprint(format) == expected
}

test "sheets that are dealt together are the ones that are dealt alone" {
  format = each(Format.all)
  expect deal_each(format, [3, 999_999, 1])
    == [deal(format, 3), deal(format, 999_999), deal(format, 1)]
}
