import ./examples { filled_as, first_sheet_with, panel_named }
import ./paper { Format }
import ./puzzle { deal }

// The first quarto has an upright 5 on front B, and seals on back B and back D.
fn slips_after(writings: [(Str, Int)], turned: Str? = none) -> List<Text> {
  var sheet = first_sheet_with(:quarto, writings)
  if turned is some(name) { sheet.turn(panel_named(:quarto, name)) }
  slips_on(sheet).map(slip => {
    "{slip.rule.name}: {Format.quarto.name_of(slip.panel)}, {Format.quarto.name_of(slip.other)}"
  })
}

expect slips_after([]) == []
expect slips_after([("back B", 4)]) == ["leaf: back B, front B"]
expect slips_after([("front A", 2)]) == ["stitches: front A, front B"]
expect slips_after([("front C", 8)]) == ["odd_on_right: front C, front D"]

expect slips_after([("back B", 6), ("back D", 1)])
  == ["seals: back B, back D", "seals: back D, back B"]

expect slips_after([("front A", 4)], turned: "front A") == ["heads: front A, front B"]

test "no part of a right answer is called a slip" (format: Format, number: u32, blanks: List<u8>) {
  set_time_limit(120s)
  puzzle = deal(format, number)
  var sheet = filled_as(puzzle, puzzle.answer)
  for at in blanks { sheet.erase(format.panels()[at % format.page_count()]) }
  expect slips_on(sheet) == []
}

test "on a right sheet of any size, a page that's turned is marked, and so are two that are swapped" {
  set_time_limit(120s)
  puzzle = deal(each(Format.all), each(1, 2, 3))
  right = filled_as(puzzle, puzzle.answer)
  loose = puzzle.format().panels().filter(panel => not right.is_printed(panel))
  for a in loose {
    var turned = copy right
    if turned.turn(a) {
      expect slips_on(turned).map(it => (it.rule, it.panel)) == [(Rule.heads, a)]
    }

    for b in loose.filter(other => other != a) {
      var swapped = copy right
      swapped.write(a, puzzle.answer.page_on(b))
      swapped.write(b, puzzle.answer.page_on(a))
      blamed = slips_on(swapped).map(it => it.panel)
      expect blamed.has(a) and blamed.has(b)
    }
  }
}
