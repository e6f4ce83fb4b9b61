// The work on the open sheet, which is saved as it's done and can be undone.
import storage
import extra/undo
import ./rules/meetings { steps_to }
import ./rules/packet { Move, folded }
import ./rules/paper { Format }
import ./rules/puzzle { deal }
import ./rules/sheet { Sheet }
import ./rules/shelf { Shelf, Work, marked, marks_on }
import ./rules/slips { slips_on }
import ./rules/verdict { best_reading, bound_book }

var history = undo.History<Work>.new()

// Undo would wipe out what another tab has done, so it forgets when one saves.
live saved = storage.slot("loose-sheet", Shelf {}, on.outside_change: @history.clear())

pub live format = @saved.value.format
pub live soaks_through = @saved.value.soaks_through
pub live ever_bound = @saved.value.ever_bound
pub live work = @saved.value.work()
pub live number = @work.number
live puzzle = deal(@format, @number)
pub live sheet = marked(@puzzle, @work.marks)
pub live packet = folded(@format, @work.moves)
pub live steps = steps_to(@sheet, @packet)
pub live reading = best_reading(@sheet, @packet)
pub live book = bound_book(@sheet, @packet)
pub live slips = slips_on(@sheet)
pub live can_undo = @history.can_undo()
pub live can_redo = @history.can_redo()

pub fn choose_format(chosen: Format) {
  if chosen == @format { return }
  @history.clear()
  @saved.change(it => it.format = chosen)
}

pub fn set_soaking(is_on: Bool) { @saved.change(it => it.soaks_through = is_on) }

pub fn set_sheet(next: Sheet) { take_step(Work { ..@work, marks: marks_on(next) }) }

pub fn make_move(move: Move) {
  // Turning the packet over twice is the same as not turning it.
  if move == :turn_over and @packet.moves.last() == :turn_over { return unfold() }
  set_moves(@packet.after(move).moves)
}

pub fn unfold() { set_moves(@packet.moves[..max(@packet.moves.size - 1, 0)]) }
pub fn set_moves(moves: [Move]) { take_step(Work { ..@work, moves }) }

pub fn start_over() { take_step(Work { number: @number }) }
pub fn deal_another() { take_step(Work { number: @number +% 1 }) }

pub fn undo_step() {
  var next = copy @work
  if @history.undo(edit next) { save(next) }
}

pub fn redo_step() {
  var next = copy @work
  if @history.redo(edit next) { save(next) }
}

fn take_step(next: Work) {
  if next == @work { return }
  @history.record(@work)
  save(next)
}

fn save(next: Work) {
  open = @format
  @saved.change(it => it.works[open] = copy next)
  if @book is not none and not @ever_bound.has(open) {
    @saved.change(it => it.ever_bound.push(open))
  }
}
