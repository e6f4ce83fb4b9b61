// Each sheet's steps, for Undo and Redo. They aren't saved.
import extra/undo
import ./rules/sheet_id { SheetId }
import ./rules/shelf { Shelf, Work }
import ./stamped { Stamped }

pub type History = undo.History<Work>

// A sheet's steps are stamped with the work that they led to. If the work is no longer that,
// another tab has changed it, and Undo would wipe out the change.
var histories = Map<SheetId, Stamped<Work, History>>()

pub fn history_of(id: SheetId, work: Work) -> History {
  @histories.get(id)?.as_of(work) else History.new()
}

pub fn remember(id: SheetId, work: Work, history: History) {
  @histories[id] = Stamped { situation: work, value: history }
}

// Ends the history of each sheet that another tab has changed. Its stamp alone would let it return,
// if that tab then put the work back as it was.
pub fn forget_overtaken(shelf: Shelf) {
  @histories.retain((id, kept) => kept.situation == shelf.work_on(id))
}
