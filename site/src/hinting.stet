// The hint that's showing.
import ./game
import ./pen
import ./rules/hints { Hint, hint_for, put_right }
import ./rules/paper { Panel }
import ./rules/sheet_id { SheetId }
import ./rules/shelf { Work }
import ./rules/ties { Tie }
import ./stamped { Stamped }

// A hint is about a sheet and its work, the chosen panel, and whether Pencil is on.
type Situation = (SheetId, Work, Panel, Bool)

live situation: Situation = (game.sheet_id, game.work, pen.cursor, game.shows_pencil)
var asked: Stamped<Situation, Hint>? = none

// While the spellbook speaks of a refusal, there's no hint for Show me to act on.
pub live hint: Hint? = if pen.refusal is none { @asked?.as_of(@situation) } else { none }

pub fn ask() {
  given = hint_for(game.sheet, game.packet, pen.cursor, shows_pencil: game.shows_pencil) else return
  if given is :mistake(panel) | :page(Tie { to: panel, .. }) { pen.choose(panel) }
  @asked = Stamped { situation: @situation, value: given }
}

// Does what the hint suggests.
pub fn follow() {
  match @hint else return {
    :mistake(panel) | :page(Tie { to: panel, .. }) => {
      var sheet = copy game.sheet
      put_right(edit sheet, panel, game.soaks_through)
      game.set_sheet(sheet)
    }
    :fold(next, _, _) => game.make_move(next)
    :unfold => game.unfold()
    :ink_in => game.ink_pencil_in()
  }
}
