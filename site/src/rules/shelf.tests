import ./puzzle { deal }

type Stroke = write(u8, u8) | turn(u8) | erase(u8) | soak(u8)

test "a sheet comes back from its marks just as it was" (strokes: List<Stroke>) {
  puzzle = deal(:quarto, 1)
  panels = Format.quarto.panels()
  var sheet = Sheet(puzzle)
  for stroke in strokes {
    match stroke {
      :write(at, page) => sheet.write(panels[at % 8], page % 10)
      :turn(at) => sheet.turn(panels[at % 8])
      :erase(at) => sheet.erase(panels[at % 8])
      :soak(at) => sheet.soak_through(panels[at % 8])
    }
  }

  expect marked(puzzle, marks_on(sheet)) == sheet
}

test "marks from anywhere leave the print alone" (marks: List<Mark>) {
  sheet = marked(deal(:quarto, 1), marks)
  expect sheet.panel_of(5).map(panel => Format.quarto.name_of(panel)) == "front B"
}

fn quarto(number: u32) -> SheetId { SheetId { format: :quarto, number } }

test "the next clean sheet is the next number up with no work, and after the last comes the first" {
  var shelf = Shelf {}
  for number in [u32(1), 3, 4, 999_998] {
    shelf.save_step(quarto(number), Work {}, Work { moves: [:turn_over] })
  }

  shelf.save_step(SheetId { format: :sexto, number: 2 }, Work {}, Work { moves: [:turn_over] })
  (from, to) =
    each((u32(1), u32(2)), (2, 5), (5, 6), (999_997, 999_999), (999_999, 2), (4294967295, 2))
  expect shelf.next_clean(quarto(from)) == quarto(to)
}

test read_number {
  "1"                       => some(1)
  "999999"                  => some(999_999)
  " 007 "                   => some(7)
  ""                        => none
  "0"                       => none
  "-3"                      => none
  "2.5"                     => none
  "1e3"                     => none
  "1 2"                     => none
  "1000000"                 => none
  "4294967297"              => none
  "99999999999999999999999" => none
}
