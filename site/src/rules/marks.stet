// Turns a sheet into the marks that the player has made on it, which are what's saved, and back.
import ./paper { Panel, Way }
import ./puzzle { Puzzle }
import ./sheet { Sheet }

pub data Mark { panel: Panel, page: Int?, way: Way? }

pub fn marks_on(sheet: Sheet) -> List<Mark> {
  claim records(result, sheet)

  clean = Sheet(sheet.puzzle)
  sheet.format()
    .panels()
    .filter(panel => mark_on(sheet, panel) != mark_on(clean, panel))
    .map(panel => mark_on(sheet, panel))
}

fn mark_on(sheet: Sheet, panel: Panel) -> Mark {
  Mark { panel, page: sheet.page_on(panel), way: sheet.way_of(panel) }
}

pub fn marked(puzzle: Puzzle, marks: [Mark]) -> Sheet {
  claim result.puzzle == puzzle
  claim every saved: Sheet {
    if saved.puzzle == puzzle and records(marks, saved) {
      every panel: Panel { mark_on(result, panel) == mark_on(saved, panel) }
    }
  }

  var sheet = Sheet(puzzle)
  for at, mark in marks {
    invariant sheet.puzzle == puzzle
    invariant every saved: Sheet {
      if saved.puzzle == puzzle and records(marks, saved) {
        every panel: Panel {
          mark_on(sheet, panel)
            == if marks[..at].any(it => it.panel == panel) {
              mark_on(saved, panel)
            } else {
              print_on(puzzle, panel)
            }
        }
      }
    }

    if mark.way is some(way) { sheet.set_way(mark.panel, way) }
    if mark.page is some(page) { sheet.write(mark.panel, page) }
  }

  sheet
}

spec fn print_on(puzzle: Puzzle, panel: Panel) -> Mark {
  Mark { panel, page: puzzle.printed_page(panel), way: puzzle.printed_way(panel) }
}

// Each mark is on the sheet, and each panel that the player has changed has its mark.
spec fn records(marks: [Mark], sheet: Sheet) -> Bool {
  (every mark in marks { mark == mark_on(sheet, mark.panel) }) and every panel: Panel {
    mark_on(sheet, panel) == print_on(sheet.puzzle, panel) or marks.any(it => it.panel == panel)
  }
}

// Every change is saved and read back before it's drawn, and that alters no panel.
pub proof fn a_sheet_comes_back_as_it_was(sheet: Sheet, panel: Panel) {
  spec back = marked(sheet.puzzle, marks_on(sheet))
  claim back.page_on(panel) == sheet.page_on(panel) and back.way_of(panel) == sheet.way_of(panel)
}
