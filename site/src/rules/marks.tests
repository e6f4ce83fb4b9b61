import ./paper { Format }
import ./puzzle { deal }

type Stroke = write(u8, u8) | turn(u8) | erase(u8) | soak(u8)

test "a sheet comes back from its marks just as it was" (strokes: List<Stroke>) {
  puzzle = deal(:quarto, 1)
  panels = Format.quarto.panels()
  var sheet = Sheet(puzzle)
  for stroke in strokes {
    match stroke {
      :write(at, page) => sheet.write(panels[at % 8], page % 10)
      :turn(at) => sheet.turn(panels[at % 8])
      :erase(at) => sheet.erase(panels[at % 8])
      :soak(at) => sheet.soak_through(panels[at % 8])
    }
  }

  expect marked(puzzle, marks_on(sheet)) == sheet
}

test "marks from anywhere leave the print alone" (marks: List<Mark>) {
  sheet = marked(deal(:quarto, 1), marks)
  expect sheet.panel_of(5).map(panel => Format.quarto.name_of(panel)) == "front B"
}
