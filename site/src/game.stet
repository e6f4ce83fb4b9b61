// Which sheet is open, and the work on it, which is saved as it's done and can be undone.
import ./rules/marks { marked, marks_on }
import ./rules/packet { Move, folded }
import ./rules/paper { Format }
import ./rules/pencil { Pencil, ink_in, pencil_for }
import ./rules/puzzle { deal }
import ./rules/sheet { Sheet }
import ./rules/sheet_id { SheetId }
import ./rules/shelf { Work }
import ./rules/slips { slips_on }
import ./rules/verdict { best_reading, bound_book }
import ./saving
import ./undoing { History }

pub live sheet_id = saving.current.open_sheet()
pub live format = @sheet_id.format
pub live number = @sheet_id.number
pub live soaks_through = saving.current.soaks_through
pub live shows_pencil = saving.current.shows_pencil
pub live ever_bound = saving.current.ever_bound
pub live work = saving.current.work_on(@sheet_id)
live puzzle = deal(@format, @number)
pub live sheet = marked(@puzzle, @work.marks)
pub live packet = folded(@format, @work.moves)
pub live folds_made = @packet.folds_made()
pub live reading = best_reading(@puzzle, @packet)
pub live book = bound_book(@sheet, @packet)
pub live slips = slips_on(@sheet)
pub live pencil = if @shows_pencil { pencil_for(@sheet, @packet) } else { Pencil {} }
pub live has_listed = not saving.current.numbers_with_work(@format).is_empty()
pub live listing = saving.current.listing(@format)
live history = undoing.history_of(@sheet_id, @work)
pub live can_undo = @history.can_undo()
pub live can_redo = @history.can_redo()

pub fn choose_format(chosen: Format) { saving.change(it => it.format = chosen) }
pub fn set_soaking(is_on: Bool) { saving.change(it => it.soaks_through = is_on) }
pub fn set_pencil(is_on: Bool) { saving.change(it => it.shows_pencil = is_on) }

// Returns false if the step was dropped.
pub fn set_sheet(next: Sheet) -> ignorable Bool {
  take_step(Work { ..@work, marks: marks_on(next) })
}

pub fn ink_pencil_in() {
  if not @shows_pencil { return }
  var inked = copy @sheet
  ink_in(edit inked, @packet)
  set_sheet(inked)
}

pub fn make_move(move: Move) {
  // Turning the packet over twice is the same as not turning it.
  if move == :turn_over and @packet.moves.last() == :turn_over { return unfold() }
  set_moves(@packet.after(move).moves)
}

pub fn unfold() { set_moves(@packet.moves[..max(@packet.moves.size - 1, 0)]) }
pub fn set_moves(moves: [Move]) { take_step(Work { ..@work, moves }) }

pub fn start_over() { take_step(Work {}) }

pub fn open_sheet(chosen: u32) {
  id = SheetId { format: @format, number: chosen }
  saving.change(it => it.open(id))
}

// This goes by the newest save, in which another tab may have begun a sheet.
pub fn deal_another() {
  seen = copy @sheet_id
  saving.change(it => if it.next_clean(seen) is some(next) { it.open(next) })
}

pub fn undo_step() {
  var next = copy @work, next_history = copy @history
  if next_history.undo(edit next) { save(next, next_history) }
}

pub fn redo_step() {
  var next = copy @work, next_history = copy @history
  if next_history.redo(edit next) { save(next, next_history) }
}

fn take_step(next: Work) -> ignorable Bool {
  if next == @work {
    // Writing the same page again is a way to try a failed save again.
    return if saving.has_failed { save(next, @history) } else { true }
  }

  var next_history = copy @history
  next_history.record(@work)
  save(next, next_history)
}

// If this tab had fallen behind, the step is dropped, the tab gets the newer work, and this returns
// false.
fn save(next: Work, next_history: History) -> ignorable Bool {
  (open, seen) = (copy @sheet_id, copy @work)
  is_taken = saving.change(it => it.save_step(open, seen, next))
  if is_taken { undoing.remember(open, next, next_history) }
  if @book is not none and not @ever_bound.has(open.format) {
    saving.change(it => it.ever_bound.push(open.format))
  }

  is_taken
}
