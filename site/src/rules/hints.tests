import ./examples { filled_as, panel_named }
import ./packet { folded }
import ./paper { Format }
import ./paper_model { Model, flat_model, layout_of }
import ./pencil { ink_in }
import ./puzzle { deal }
import ./verdict { bound_book }

fn at(name: Str) -> Panel { panel_named(:quarto, name) }

test "the easiest link comes first, unless the chosen panel has one" {
  sheet = Sheet(deal(:quarto, 1))
  expect hint_for(sheet, Packet(:quarto), at("front D"))
    == :page(Tie { link: :back_to_back, from: at("front B"), to: at("back B") })
  expect hint_for(sheet, Packet(:quarto), at("front A"))
    == :page(Tie { link: :stitched, from: at("front B"), to: at("front A") })
}

test "a fold that can't lead to the book has to be unfolded" {
  puzzle = deal(:quarto, 1)
  packet = folded(:quarto, [:fold(:top, 1)])
  expect hint_for(filled_as(puzzle, puzzle.answer), packet, at("front A")) == :unfold
}

type Moves = List<u8> where it.size <= 16

test "following the hints binds the book, from any mess" (
  format: Format,
  number: u32,
  scribbles: List<(u8, u8)>,
  moves: Moves,
  soaks_through: Bool,
  shows_pencil: Bool,
) {
  set_time_limit(120s)
  puzzle = deal(format, number)
  panels = format.panels()
  var sheet = Sheet(puzzle), packet = Packet(format)
  for (place, page) in scribbles {
    if not sheet.write(panels[place % panels.size], page % 40) {
      sheet.turn(panels[place % panels.size])
    }
  }

  for move in moves {
    packet = packet.after(packet.folds().get(move % (packet.folds().size + 1)) else :turn_over)
  }

  for _ in 0..2 * panels.size + moves.size + 13 {
    match hint_for(sheet, packet, panels[0], shows_pencil: shows_pencil) else break {
      :mistake(panel) => put_right(edit sheet, panel, soaks_through)
      :page(tie) => {
        reasoned = sheet.page_on(tie.from).map(page => tie.link.page_across(format, page))
        put_right(edit sheet, tie.to, soaks_through)
        expect sheet.page_on(tie.to) == reasoned and not shows_pencil
      }
      :ink_in => {
        ink_in(edit sheet, packet)
        expect shows_pencil and bound_book(sheet, packet) is not none
      }
      :unfold => packet = folded(format, packet.moves[..packet.moves.size - 1])
      :fold(next, a, b) => {
        expect are_facing(puzzle.answer.page_on(a), puzzle.answer.page_on(b))
        packet = packet.after(next)
      }
    }
  }

  expect bound_book(sheet, packet) == puzzle.answer
}

// Goes on with every sequence of moves, and asks for a hint after each. The model of paper says
// which folds can still make the book, and this returns whether any can.
fn check_hints_from(sheet: Sheet, packet: Packet, model: Model) -> Bool {
  if model.folds().is_empty() {
    is_book = model.layouts().has(layout_of(sheet.puzzle.answer))
    expect ask(sheet, packet) == if is_book { none } else { some(Hint.unfold) }
    return is_book
  }

  turned = packet.after(:turn_over)
  on_top = good_folds(sheet, packet, model)
  underneath = good_folds(sheet, turned, model.after(:turn_over))
  check_hint(sheet, packet, on_top, underneath)
  check_hint(sheet, turned, underneath, on_top)
  not (on_top + underneath).is_empty()
}

fn good_folds(sheet: Sheet, packet: Packet, model: Model) -> List<Move> {
  model.folds().filter(fold => check_hints_from(sheet, packet.after(fold), model.after(fold)))
}

fn check_hint(sheet: Sheet, packet: Packet, on_top: [Move], underneath: [Move]) {
  hint = ask(sheet, packet)
  if on_top.is_empty() and underneath.is_empty() {
    expect hint == :unfold
    return
  }

  some(:fold(next, a, b)) = hint else panic("the book can be made after {packet.moves.size} moves")
  expect are_facing(sheet.puzzle.answer.page_on(a), sheet.puzzle.answer.page_on(b))

  // It only asks for a turn that's needed, so two hints can't turn the packet back and forth.
  if on_top.is_empty() {
    expect next == :turn_over
    expect underneath.any(fold => packet.after(next).meetings(fold).has((a, b)))
  } else {
    expect on_top.has(next) and packet.meetings(next).has((a, b))
  }
}

fn ask(sheet: Sheet, packet: Packet) -> Hint? { hint_for(sheet, packet, at("front A")) }

test "after any moves, a hint gives a good fold, and says to unfold only if there's none" {
  set_time_limit(120s)
  format = each(Format.all)
  puzzle = deal(format, each(1, 2, 3))
  expect check_hints_from(filled_as(puzzle, puzzle.answer), Packet(format), flat_model(format))
}
