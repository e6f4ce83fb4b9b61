// Which sheet is open, and the work on it, which is saved as it's done and can be undone.
import storage
import extra/undo
import ./rules/meetings { steps_to }
import ./rules/packet { Move, folded }
import ./rules/paper { Format }
import ./rules/pencil { Pencil, ink_in, pencil_for }
import ./rules/puzzle { deal }
import ./rules/sheet { Sheet }
import ./rules/shelf { SheetId, Shelf, Work, marked, marks_on }
import ./rules/slips { slips_on }
import ./rules/verdict { best_reading, bound_book }

// The first release's save stands in until there's a new one. That has another key, since a tab
// which still has the first release would save over every sheet that it doesn't know of.
live old_save = storage.slot("loose-sheet", Shelf {})
live saved = storage.slot("loose-sheets", @old_save.value, on.outside_change: forget_overtaken())

// Each sheet has its own steps, which are kept with the work that they led to.
var histories = Map<SheetId, (undo.History<Work>, Work)>()

// If the work is no longer that, another tab has changed it, and Undo would wipe out the change.
live history = match @histories.get(@sheet_id) {
  some((kept, latest)) if latest == @work => kept
  else => undo.History<Work>.new()
}

// Otherwise those steps would return if the other tab put the work back as it was.
fn forget_overtaken() {
  @histories.retain((id, kept) => kept.1 == @saved.value.work_on(id))
}

// A step is dropped if this tab had fallen behind, and the tab then has the newer work.
pub var dropped_steps = 0

pub live sheet_id = @saved.value.open_sheet()
pub live format = @sheet_id.format
pub live number = @sheet_id.number
pub live soaks_through = @saved.value.soaks_through
pub live shows_pencil = @saved.value.shows_pencil
pub live ever_bound = @saved.value.ever_bound
pub live work = @saved.value.work_on(@sheet_id)
live puzzle = deal(@format, @number)
pub live sheet = marked(@puzzle, @work.marks)
pub live packet = folded(@format, @work.moves)
pub live steps = steps_to(@sheet, @packet)
pub live reading = best_reading(@puzzle, @packet)
pub live book = bound_book(@sheet, @packet)
pub live slips = slips_on(@sheet)
pub live pencil = if @shows_pencil { pencil_for(@sheet, @packet) } else { Pencil {} }
pub live has_listed = not @saved.value.numbers_with_work(@format).is_empty()
pub live listing = @saved.value.listing(@format)
pub live can_undo = @history.can_undo()
pub live can_redo = @history.can_redo()

pub fn choose_format(chosen: Format) { @saved.change(it => it.format = chosen) }
pub fn set_soaking(is_on: Bool) { @saved.change(it => it.soaks_through = is_on) }
pub fn set_pencil(is_on: Bool) { @saved.change(it => it.shows_pencil = is_on) }

pub fn set_sheet(next: Sheet) { take_step(Work { ..@work, marks: marks_on(next) }) }

pub fn ink_pencil_in() {
  if not @shows_pencil { return }
  var inked = copy @sheet
  ink_in(edit inked, @packet)
  set_sheet(inked)
}

pub fn make_move(move: Move) {
  // Turning the packet over twice is the same as not turning it.
  if move == :turn_over and @packet.moves.last() == :turn_over { return unfold() }
  set_moves(@packet.after(move).moves)
}

pub fn unfold() { set_moves(@packet.moves[..max(@packet.moves.size - 1, 0)]) }
pub fn set_moves(moves: [Move]) { take_step(Work { ..@work, moves }) }

pub fn start_over() { take_step(Work {}) }

pub fn open_sheet(chosen: u32) {
  id = SheetId { format: @format, number: chosen }
  @saved.change(it => it.open(id))
}

// This goes by the newest save, in which another tab may have begun a sheet.
pub fn deal_another() {
  seen = copy @sheet_id
  @saved.change(it => if it.next_clean(seen) is some(next) { it.open(next) })
}

pub fn undo_step() {
  var next = copy @work, next_history = copy @history
  if next_history.undo(edit next) { save(next, next_history) }
}

pub fn redo_step() {
  var next = copy @work, next_history = copy @history
  if next_history.redo(edit next) { save(next, next_history) }
}

fn take_step(next: Work) {
  if next == @work { return }
  var next_history = copy @history
  next_history.record(@work)
  save(next, next_history)
}

fn save(next: Work, next_history: undo.History<Work>) {
  (open, seen) = (copy @sheet_id, copy @work)
  if @saved.change(it => it.save_step(open, seen, next)) {
    @histories[open] = (next_history, next)
  } else {
    @dropped_steps += 1
  }

  if @book is not none and not @ever_bound.has(open.format) {
    @saved.change(it => it.ever_bound.push(open.format))
  }
}
