// What's saved between visits. It's plain data, which is played back through the rules when it's
// read, so nothing that's been tampered with can get round them.
import json { Json }
import ./packet { Move }
import ./paper { Format, Panel, Way }
import ./puzzle { Puzzle }
import ./sheet { Sheet }

pub data Mark { panel: Panel, page: Int?, way: Way? }

// What the player has done on one sheet. `number` says which puzzle of its size that is.
pub data Work { number: u32 = 1, marks: List<Mark> = [], moves: List<Move> = [] }

pub data Shelf {
  format: Format = :quarto,
  works: Map<Format, Work> = Map(),
  ever_bound: List<Format> = [],
  soaks_through: Bool = false,
}

Shelf is Json

pub fn Shelf.work(self) -> Work { @works.get(@format) else Work {} }

pub fn marks_on(sheet: Sheet) -> List<Mark> {
  clean = Sheet(sheet.puzzle)
  sheet.format()
    .panels()
    .filter(panel => mark_on(sheet, panel) != mark_on(clean, panel))
    .map(panel => mark_on(sheet, panel))
}

fn mark_on(sheet: Sheet, panel: Panel) -> Mark {
  Mark { panel, page: sheet.page_on(panel), way: sheet.way_of(panel) }
}

pub fn marked(puzzle: Puzzle, marks: [Mark]) -> Sheet {
  var sheet = Sheet(puzzle)
  for mark in marks {
    if mark.way is some(way) { sheet.set_way(mark.panel, way) }
    if mark.page is some(page) { sheet.write(mark.panel, page) }
  }

  sheet
}
