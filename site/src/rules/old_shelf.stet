// What the first release saved, which was one sheet of each size.
import json { Json }
import ./packet { Move }
import ./paper { Format }
import ./shelf { Mark, SheetId, Shelf, Work }

pub data OldWork { number: u32 = 1, marks: List<Mark> = [], moves: List<Move> = [] }

pub data OldShelf {
  format: Format = :quarto,
  works: Map<Format, OldWork> = Map(),
  ever_bound: List<Format> = [],
  soaks_through: Bool = false,
}

pub OldShelf is Json

pub fn OldShelf.upgraded(self) -> Shelf {
  claim result.format == @format and result.soaks_through == @soaks_through
  claim result.ever_bound == @ever_bound

  // Each size opens on the same puzzle, with the same work, and no other sheet has any.
  claim every format: Format { result.open_in(format).number == @work_in(format).number }
  claim every id: SheetId {
    spec was = @work_in(id.format)
    result.work_on(id)
      == if id.number == was.number { Work { marks: was.marks, moves: was.moves } } else { Work {} }
  }

  var shelf = Shelf { format: @format, ever_bound: @ever_bound, soaks_through: @soaks_through }
  for format, work in @works {
    shelf.last_open[format] = work.number
    shelf.works[SheetId { format, number: work.number }] = Work {
      marks: work.marks,
      moves: work.moves,
    }
  }

  shelf
}

spec fn OldShelf.work_in(self, format: Format) -> OldWork { @works.get(format) else OldWork {} }
