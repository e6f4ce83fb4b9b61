// Everything that the player can do. The buttons and the keys all come through `run`, so that a
// half-typed number is always dealt with before anything else happens.
import widgets/shortcuts { Command }
import ./game
import ./hinting
import ./motion
import ./pen
import ./printing
import ./rules/packet { Move }
import ./rules/paper { Format, Panel }
import ./rules/shelf { read_number }

pub type Order =
  | choose_format(Format)
  | choose_panel(Panel)
  | write(page: Int)
  | digit(Int)
  | turn
  | erase
  | set_soaking(Bool)
  | switch_pencil
  | ink_in
  | move(Move)
  | unfold
  | lay_flat
  | hint
  | follow_hint
  | undo
  | redo
  | start_over
  | deal_another
  | open_sheet(number: u32)
  | enter_number(Text)
  | print_puzzle

pub const keys: List<Command<Order>> = [
  Command { id: :turn, label: "Turn the page round", keys: "t" },
  Command { id: :erase, label: "Erase", keys: "backspace" },
  Command { id: :switch_pencil, label: "Pencil on or off", keys: "p" },
  Command { id: :ink_in, label: "Ink the pencilled pages in", keys: "i" },
  Command { id: :move(:turn_over), label: "Turn the folded sheet over", keys: "f" },
  Command { id: :unfold, label: "Unfold", keys: "u" },
  Command { id: :hint, label: "Hint", keys: "h" },
  Command { id: :undo, label: "Undo", keys: "mod+z" },
  Command { id: :redo, label: "Redo", keys: "mod+shift+z" },
]

pub var has_just_chosen = false

pub fn run(order: Order) {
  @has_just_chosen = order is :choose_panel(_)
  printing.forget_dialog()
  if game.book is not none and order is :write(_) | :digit(_) | :turn | :erase { return }
  pen.forget_refusal()
  if order == :erase and pen.first_digit is not none { return pen.drop_typing() }
  dropped = game.dropped_steps
  if order is not :digit(_) { pen.finish_typing() }

  // If that brought in another tab's work, the player hasn't seen what this order would act on.
  if game.dropped_steps != dropped { return }

  // If that digit was refused, saying so would talk over the hint.
  if order is :hint | :follow_hint { pen.forget_refusal() }
  (opened, before) = (game.sheet_id, game.packet)
  carry_out(order)
  is_same_sheet = game.sheet_id == opened
  if order == :start_over or not is_same_sheet { pen.choose(none) }
  if is_same_sheet { motion.follow(before, game.packet) } else { motion.stop() }
}

fn carry_out(order: Order) {
  match order {
    :choose_format(format) => game.choose_format(format)
    :choose_panel(panel) => pen.choose(panel)
    :write(page) => pen.write(page)
    :digit(digit) => pen.type_digit(digit)
    :turn => pen.turn()
    :erase => pen.erase()
    :set_soaking(is_on) => game.set_soaking(is_on)
    :switch_pencil => game.set_pencil(not game.shows_pencil)
    :ink_in => game.ink_pencil_in()
    :move(move) => game.make_move(move)
    :unfold => game.unfold()
    :lay_flat => game.set_moves([])
    :hint => hinting.ask()
    :follow_hint => hinting.follow()
    :undo => game.undo_step()
    :redo => game.redo_step()
    :start_over => game.start_over()
    :deal_another => game.deal_another()
    :open_sheet(number) => game.open_sheet(number)
    :enter_number(entered) => if read_number(entered) is some(number) {
      game.open_sheet(number)
    } else {
      pen.refuse(:no_such_sheet)
    }
    :print_puzzle => printing.open_dialog(true)
  }
}

// The order for a key that isn't in the list of shortcuts.
pub fn order_for(key: KeyEvent) -> Order? {
  if key.ctrl or key.meta or key.alt { return none }
  if key.key == "Delete" { return :erase }
  :digit(try key.key.parse_digits(10))
}
