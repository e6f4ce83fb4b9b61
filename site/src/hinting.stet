// The hint that's showing.
import ./game
import ./pen
import ./rules/hints { Hint, hint_for, put_right }
import ./rules/paper { Panel }
import ./rules/shelf { SheetId, Work }

// A hint is kept with the situation that it was about, so that it goes as soon as that changes.
var asked: ((SheetId, Work, Panel, Bool), Hint)? = none
live situation = (game.sheet_id, game.work, pen.cursor, game.shows_pencil)

// While the spellbook speaks of a refusal, there's no hint for Show me to act on.
pub live hint: Hint? = match @asked {
  some((then, given)) if then == @situation and pen.refusal is none => some(given)
  else => none
}

pub fn ask() {
  given = hint_for(game.sheet, game.packet, pen.cursor, shows_pencil: game.shows_pencil) else return
  if given is :mistake(panel) | :page(_, _, panel) { pen.choose(panel) }
  @asked = (@situation, given)
}

// Does what the hint suggests.
pub fn follow() {
  match @hint else return {
    :mistake(panel) | :page(_, _, panel) => {
      var sheet = copy game.sheet
      put_right(edit sheet, panel, game.soaks_through)
      game.set_sheet(sheet)
    }
    :fold(next, _, _) => game.make_move(next)
    :unfold => game.unfold()
    :ink_in => game.ink_pencil_in()
  }
}
