fn numbers_in(puzzle: Puzzle) -> Int { puzzle.clues.count(clue => clue is :number(_, _, _)) }

test "a puzzle has one answer, clues of every kind, and few of its numbers" {
  set_time_limit(120s)
  format = each(Format.all)
  books = all_books(format)
  for number in 1..=40 {
    puzzle = deal(format, number)
    expect puzzle.format() == format
    expect books.filter(book => fits(book, puzzle.clues)) == [puzzle.answer]
    expect 1 <= numbers_in(puzzle) <= format.page_count() / 4
    expect not puzzle.facing_pairs().is_empty()
    expect puzzle.clues.any(clue => clue is :upside_down(_))
  }
}

test "any number deals a puzzle, and the same one each time" (number: Int) {
  expect deal(:sexto, number) == deal(:sexto, number)
}

test "the sheets of one size differ" {
  answers = List.filled_by(10, number => deal(:duodecimo, number + 1).answer)
  expect Set.of(answers).size >= 8
}

expect are_facing(2, 3) and are_facing(7, 6)
expect not are_facing(1, 2) and not are_facing(4, 4) and not are_facing(2, 5)
