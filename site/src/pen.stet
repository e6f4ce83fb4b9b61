// Writing on the sheet: which panel is chosen, and what's being typed there.
import ./game
import ./rules/paper { Panel }
import ./rules/sheet { Sheet }
import ./rules/sheet_id { SheetId }
import ./rules/shelf { Work }
import ./rules/strokes { Stroke, make_stroke }
import ./stamped { Stamped }

// Why the last thing that was tried wasn't done.
pub type Refusal =
  | printed_page
  | printed_way
  | printed_elsewhere(page: Int)
  | no_such_page(page: Int)
  | no_such_sheet

// What came of a stroke. It's dropped if this tab had fallen behind on the sheet.
pub type Outcome = done | refused | dropped

var chosen: Panel? = none

// A digit or a refusal is about one sheet, with the work that it had.
type Situation = (SheetId, Work)

live situation: Situation = (game.sheet_id, game.work)
var typed: Stamped<Situation, Int>? = none
var refused: Stamped<Situation, Refusal>? = none

// A digit that may be the start of a longer number. It isn't written yet, since that would take
// page 1 off its panel on the way to writing 12.
pub live first_digit: Int? = @typed?.as_of(@situation)

pub live refusal: Refusal? = @refused?.as_of(@situation)

pub live cursor = match @chosen {
  some(panel) if game.format.has(panel.leaf) => panel
  else => starting_panel(game.sheet)
}

// On a quarto, it's the one that the spellbook tells a new player to try.
fn starting_panel(sheet: Sheet) -> Panel {
  if sheet.format() == :quarto { return sheet.puzzle.first_printed().0.behind() }
  sheet.format().panels().first_where(panel => not sheet.is_printed(panel))
    else panic("a puzzle hides most of its numbers")
}

pub fn choose(panel: Panel?) { @chosen = panel }
pub fn forget_refusal() { @refused = none }
pub fn refuse(reason: Refusal) { @refused = Stamped { situation: @situation, value: reason } }

// Makes a stroke on the chosen panel.
pub fn make(stroke: Stroke) -> ignorable Outcome {
  var sheet = copy game.sheet
  if not make_stroke(edit sheet, stroke, @cursor, game.soaks_through) {
    refuse(refusal_of(stroke))
    return :refused
  }

  if game.set_sheet(sheet) { :done } else { :dropped }
}

fn refusal_of(stroke: Stroke) -> Refusal {
  match stroke {
    :write(_) if game.sheet.is_printed(@cursor) => :printed_page
    :write(page) if game.sheet.panel_of(page) is not none => :printed_elsewhere(page)
    :write(page) => :no_such_page(page)
    :turn => :printed_way
    :erase => :printed_page
  }
}

pub fn type_digit(digit: Int) {
  if @first_digit is some(tens) {
    drop_typing()
    make(:write(10 * tens + digit))
  } else if 1 <= digit <= game.format.page_count() / 10 and not game.sheet.is_printed(@cursor) {
    @typed = Stamped { situation: @situation, value: digit }
    wait_for_second_digit()
  } else {
    make(:write(digit))
  }
}

action wait_for_second_digit() {
  restart if running

  await sleep(1s)
  finish_typing()
}

// Writes any first digit as a page by itself.
pub fn finish_typing() -> ignorable Outcome {
  outcome = if @first_digit is some(digit) { make(:write(digit)) } else { Outcome.done }
  drop_typing()
  outcome
}

pub fn drop_typing() { @typed = none }

// The wait for a second digit wouldn't outlast the page.
task finish_on_leaving {
  loop {
    await Window.wait_for(["pagehide"])
    finish_typing()
  }
}
