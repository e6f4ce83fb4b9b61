// What the player can do. Every button and key that changes the game or prints it comes through
// `run`, so that a half-typed number is always dealt with first.
import widgets/shortcuts { Command }
import ./game
import ./hinting
import ./motion
import ./pen
import ./printing
import ./rules/packet { Move, Packet }
import ./rules/paper { Format, Panel }
import ./rules/sheet_id { SheetId, read_number }

pub type Order =
  | choose_format(Format)
  | choose_panel(Panel)
  | write(page: Int)
  | digit(Int)
  | turn
  | erase
  | set_soaking(Bool)
  | switch_pencil
  | ink_in
  | move(Move)
  | unfold
  | lay_flat
  | hint
  | follow_hint
  | undo
  | redo
  | start_over
  | deal_another
  | open_sheet(number: u32)
  | enter_number(Text)
  | print_puzzle
  | print_booklet

pub const keys: List<Command<Order>> = [
  Command { id: :turn, label: "Turn the page round", keys: "t" },
  Command { id: :erase, label: "Erase", keys: "backspace" },
  Command { id: :switch_pencil, label: "Pencil on or off", keys: "p" },
  Command { id: :ink_in, label: "Ink the pencilled pages in", keys: "i" },
  Command { id: :move(:turn_over), label: "Turn the folded sheet over", keys: "f" },
  Command { id: :unfold, label: "Unfold", keys: "u" },
  Command { id: :hint, label: "Hint", keys: "h" },
  Command { id: :undo, label: "Undo", keys: "mod+z" },
  Command { id: :redo, label: "Redo", keys: "mod+shift+z" },
]

// Whether the latest press chose a panel. The spellbook then explains that panel's pencil ahead of
// any news of the folds, which it goes back to at the next press.
pub var has_just_chosen_panel = false

pub fn run(order: Order) {
  // The booklet is only a copy of the book, so printing it leaves all that's on the screen alone.
  if order == :print_booklet { return carry_out(order) }

  // Any other press counts as playing on, even if it goes no further than this.
  @has_just_chosen_panel = order is :choose_panel(_)
  printing.forget_dialog()

  // A bound book takes no ink, so a stray key is turned away before it can disturb the pen.
  if game.book is not none and order is :write(_) | :digit(_) | :turn | :erase { return }
  if not settle_pen(order) { return }

  // This comes after the pen is settled, since that may bring in another tab's work.
  (opened, packet) = (game.sheet_id, game.packet)
  carry_out(order)
  show_change(order, opened, packet)
}

// Deals with what the last press left: a refusal, or a first digit that's waiting for its second.
// Returns whether the order is still to be carried out.
fn settle_pen(order: Order) -> Bool {
  pen.forget_refusal()
  match order {
    // It may be that second digit.
    :digit(_) => true

    // Erase takes the digit back, and spares the page that's under it.
    :erase if pen.first_digit is not none => {
      pen.drop_typing()
      false
    }

    // Anything else writes the digit first.
    else => match pen.finish_typing() {
      :done => true

      // Saying why would talk over a hint.
      :refused => {
        if order is :hint | :follow_hint { pen.forget_refusal() }
        true
      }

      // The tab now has newer work, so the player hasn't seen what the order would act on.
      :dropped => false
    }
  }
}

// Brings the chosen panel and the folding table into line, given what was there before the order.
fn show_change(order: Order, opened: SheetId, packet: Packet) {
  is_same_sheet = game.sheet_id == opened
  if order == :start_over or not is_same_sheet { pen.choose(none) }
  if is_same_sheet { motion.follow(packet, game.packet) } else { motion.stop() }
}

fn carry_out(order: Order) {
  match order {
    :choose_format(format) => game.choose_format(format)
    :choose_panel(panel) => pen.choose(panel)
    :write(page) => pen.make(:write(page))
    :digit(digit) => pen.type_digit(digit)
    :turn => pen.make(:turn)
    :erase => pen.make(:erase)
    :set_soaking(is_on) => game.set_soaking(is_on)
    :switch_pencil => game.set_pencil(not game.shows_pencil)
    :ink_in => game.ink_pencil_in()
    :move(move) => game.make_move(move)
    :unfold => game.unfold()
    :lay_flat => game.set_moves([])
    :hint => hinting.ask()
    :follow_hint => hinting.follow()
    :undo => game.undo_step()
    :redo => game.redo_step()
    :start_over => game.start_over()
    :deal_another => game.deal_another()
    :open_sheet(number) => game.open_sheet(number)
    :enter_number(entered) => if read_number(entered) is some(number) {
      game.open_sheet(number)
    } else {
      pen.refuse(:no_such_sheet)
    }
    :print_puzzle => printing.print_puzzle()
    :print_booklet => printing.print_booklet()
  }
}

// The order for a key that isn't in the list of shortcuts.
pub fn order_for(key: KeyEvent) -> Order? {
  if key.ctrl or key.meta or key.alt { return none }
  if key.key == "Delete" { return :erase }
  :digit(try key.key.parse_digits(10))
}
