// What the first release saved, which was one sheet of each size.
import json { Json }
import ./marks { Mark }
import ./packet { Move }
import ./paper { Format }
import ./sheet_id { SheetId }
import ./shelf { Shelf, Work }

pub data OldWork { number: u32 = 1, marks: List<Mark> = [], moves: List<Move> = [] }

pub data OldShelf {
  format: Format = :quarto,
  works: Map<Format, OldWork> = Map(),
  ever_bound: List<Format> = [],
  soaks_through: Bool = false,
}

pub OldShelf is Json

pub fn OldShelf.upgraded(self) -> Shelf {
  claim result.format == @format and result.soaks_through == @soaks_through
  claim result.ever_bound == @ever_bound

  // Each size opens on the same puzzle, with the same work, and no other sheet has any.
  claim every format: Format { result.open_in(format).number == @work_in(format).number }
  claim every id: SheetId { result.work_on(id) == @work_on(id) }

  var shelf = Shelf { format: @format, ever_bound: @ever_bound, soaks_through: @soaks_through }
  for format, work in @works {
    invariant every it: Format {
      shelf.open_in(it).number == if _rest.has(it) { 1 } else { @work_in(it).number }
    }

    invariant every id: SheetId {
      shelf.work_on(id) == if _rest.has(id.format) { Work {} } else { @work_on(id) }
    }

    shelf.last_open[format] = work.number
    shelf.works[SheetId { format, number: work.number }] = Work {
      marks: work.marks,
      moves: work.moves,
    }
  }

  shelf
}

spec fn OldShelf.work_in(self, format: Format) -> OldWork { @works.get(format) else OldWork {} }

spec fn OldShelf.work_on(self, id: SheetId) -> Work {
  work = @work_in(id.format)
  if id.number == work.number { Work { marks: work.marks, moves: work.moves } } else { Work {} }
}
