import ./examples { filled_as, panel_named }
import ./packet { folded }
import ./paper { Format }
import ./puzzle { deal }
import ./verdict { bound_book }

fn at(name: Str) -> Panel { panel_named(:quarto, name) }

test "the easiest link comes first, unless the chosen panel has one" {
  sheet = Sheet(deal(:quarto, 1))
  expect hint_for(sheet, Packet(:quarto), at("front D"))
    == :page(:back_to_back, at("front B"), at("back B"))
  expect hint_for(sheet, Packet(:quarto), at("front A"))
    == :page(:stitched, at("front B"), at("front A"))
}

test "a fold that can't lead to the book has to be unfolded" {
  puzzle = deal(:quarto, 1)
  packet = folded(:quarto, [:fold(:top, 1)])
  expect hint_for(filled_as(puzzle, puzzle.answer), packet, at("front A")) == :unfold
}

test "following the hints binds the book, from any mess" (
  format: Format,
  number: u32,
  scribbles: List<(u8, u8)>,
  moves: [u8; 3],
) {
  set_time_limit(120s)
  puzzle = deal(format, number)
  panels = format.panels()
  var sheet = Sheet(puzzle), packet = Packet(format)
  for (place, page) in scribbles {
    if not sheet.write(panels[place % panels.size], page % 40) {
      sheet.turn(panels[place % panels.size])
    }
  }

  for move in moves {
    packet = packet.after(packet.folds().get(move % 8) else :turn_over)
  }

  for _ in 0..2 * panels.size + 16 {
    match hint_for(sheet, packet, panels[0]) else break {
      :mistake(panel) | :page(_, _, panel) => put_right(edit sheet, panel)
      :unfold => packet = folded(format, packet.moves[..packet.moves.size - 1])
      :fold(next, a, b) => {
        expect are_facing(puzzle.answer.page_on(a), puzzle.answer.page_on(b))
        packet = packet.after(next)
      }
    }
  }

  expect bound_book(sheet, packet) == puzzle.answer
}
