// What's saved between visits. It's plain data, which is played back through the rules when it's
// read, so nothing that's been tampered with can get round them.
import json { Json }
import ./packet { Move }
import ./paper { Format, Panel, Way }
import ./puzzle { Puzzle }
import ./sheet { Sheet }

pub data Mark { panel: Panel, page: Int?, way: Way? }

// What the player has done on one sheet. `number` says which puzzle of its size that is.
pub data Work { number: u32 = 1, marks: List<Mark> = [], moves: List<Move> = [] }

pub data Shelf {
  format: Format = :quarto,
  works: Map<Format, Work> = Map(),
  ever_bound: List<Format> = [],
  soaks_through: Bool = false,
}

Shelf is Json

pub fn Shelf.work(self) -> Work { @work_on(@format) }
fn Shelf.work_on(self, format: Format) -> Work { @works.get(format) else Work {} }

// Saves a step that the player took from the work `seen`. A tab that's been asleep may have seen
// less than is saved.
pub fn Shelf.save_step(edit self, format: Format, seen: Work, next: Work) {
  spec before = old self
  claim if before.work_on(format) == seen { @work_on(format) == next }

  // No work is replaced but what the player was looking at.
  claim every other: Format {
    @work_on(other) == before.work_on(other) or (other == format and before.work_on(other) == seen)
  }

  if @work_on(format) == seen { @works[format] = next }

  // The player stays on that size, and finds either the step or the newer work.
  @format = format
}

pub fn marks_on(sheet: Sheet) -> List<Mark> {
  claim records(result, sheet)

  clean = Sheet(sheet.puzzle)
  sheet.format()
    .panels()
    .filter(panel => mark_on(sheet, panel) != mark_on(clean, panel))
    .map(panel => mark_on(sheet, panel))
}

fn mark_on(sheet: Sheet, panel: Panel) -> Mark {
  Mark { panel, page: sheet.page_on(panel), way: sheet.way_of(panel) }
}

pub fn marked(puzzle: Puzzle, marks: [Mark]) -> Sheet {
  claim result.puzzle == puzzle
  claim every saved: Sheet {
    if saved.puzzle == puzzle and records(marks, saved) {
      every panel: Panel { mark_on(result, panel) == mark_on(saved, panel) }
    }
  }

  var sheet = Sheet(puzzle)
  for at, mark in marks {
    invariant sheet.puzzle == puzzle
    invariant every saved: Sheet {
      if saved.puzzle == puzzle and records(marks, saved) {
        every panel: Panel {
          mark_on(sheet, panel)
            == if marks[..at].any(it => it.panel == panel) {
              mark_on(saved, panel)
            } else {
              print_on(puzzle, panel)
            }
        }
      }
    }

    if mark.way is some(way) { sheet.set_way(mark.panel, way) }
    if mark.page is some(page) { sheet.write(mark.panel, page) }
  }

  sheet
}

spec fn print_on(puzzle: Puzzle, panel: Panel) -> Mark {
  Mark { panel, page: puzzle.printed_page(panel), way: puzzle.printed_way(panel) }
}

// Each mark is on the sheet, and each panel that the player has changed has its mark.
spec fn records(marks: [Mark], sheet: Sheet) -> Bool {
  (every mark in marks { mark == mark_on(sheet, mark.panel) }) and every panel: Panel {
    mark_on(sheet, panel) == print_on(sheet.puzzle, panel) or marks.any(it => it.panel == panel)
  }
}

// Every change is saved and read back before it's drawn, and that alters no panel.
pub proof fn a_sheet_comes_back_as_it_was(sheet: Sheet, panel: Panel) {
  spec back = marked(sheet.puzzle, marks_on(sheet))
  claim back.page_on(panel) == sheet.page_on(panel) and back.way_of(panel) == sheet.way_of(panel)
}
