// What's saved between visits. It's plain data, which is played back through the rules when it's
// read, so nothing that's been tampered with can get round them.
import json { Json }
import ./old_shelf { OldShelf }
import ./packet { Move, folded }
import ./paper { Format, Panel, Way }
import ./puzzle { Puzzle, deal, deal_each }
import ./sheet { Sheet }
import ./verdict { bound_book }

pub data Mark { panel: Panel, page: Int?, way: Way? }

// The sheets of each size are numbered from 1 to this.
pub const last_number = 999_999

// The sheet's number that a player has entered, if it's one.
pub fn read_number(entered: Str) -> u32? {
  claim every number: u32 {
    (result == number)
      == (entered.trim().parse_digits(10) == Int(number) and 1 <= number <= 999_999)
  }

  number = try entered.trim().parse_digits(10)
  if 1 <= number <= last_number { u32(number) } else { none }
}

// Which puzzle a sheet is.
pub data SheetId { format: Format, number: u32 }

// What the player has done on one sheet. One that's clean, flat and face up has `Work {}`.
pub data Work { marks: List<Mark> = [], moves: List<Move> = [] }

pub data Shelf {
  format: Format = :quarto,
  last_open: Map<Format, u32> = Map(),
  works: Map<SheetId, Work> = Map(),
  ever_bound: List<Format> = [],
  soaks_through: Bool = false,
  shows_pencil: Bool = false,
}

pub Shelf is Json {
  is_saved = true
  version = 2

  fn upgrade(take old: OldShelf) -> Shelf { old.upgraded() }
}

pub fn Shelf.open_sheet(self) -> SheetId { @open_in(@format) }

pub fn Shelf.open_in(self, format: Format) -> SheetId {
  SheetId { format, number: @last_open.get(format) else 1 }
}

pub fn Shelf.work_on(self, id: SheetId) -> Work { @works.get(id) else Work {} }

pub fn Shelf.has_work(self, id: SheetId) -> Bool {
  claim result == not (@work_on(id).marks.is_empty() and @work_on(id).moves.is_empty())

  @work_on(id) != Work {}
}

// The numbers of the sheets of one size that have work.
pub fn Shelf.numbers_with_work(self, format: Format) -> List<u32> {
  claim every number: u32 { result.has(number) == @has_work(SheetId { format, number }) }
  claim every at in 1..result.size { result[at - 1] < result[at] }

  @works.keys().filter(id => id.format == format and @has_work(id)).map(id => id.number).sorted()
}

// A sheet in the list of those that have work.
pub data Listed { key number: u32, is_bound: Bool }

pub fn Shelf.listing(self, format: Format) -> List<Listed> {
  claim result.map(it => it.number) == @numbers_with_work(format)

  // A sheet is marked as bound just when opening it would show the book.
  claim every it in result {
    if deal(format, it.number) returns puzzle {
      it.is_bound == @work_on(SheetId { format, number: it.number }).binds(puzzle)
    }
  }

  numbers = @numbers_with_work(format)
  puzzles = deal_each(format, numbers)
  List.filled_by(numbers.size, at => Listed {
    number: numbers[at],
    is_bound: @work_on(SheetId { format, number: numbers[at] }).binds(puzzles[at]),
  })
}

fn Work.binds(self, puzzle: Puzzle) -> Bool {
  bound_book(marked(puzzle, @marks), folded(puzzle.format(), @moves)) is not none
}

// The next sheet up that has no work, going round from the last to the first.
pub fn Shelf.next_clean(self, after: SheetId) -> SheetId? {
  claim if result is some(id) {
    id.format == after.format and 1 <= id.number <= last_number and not @has_work(id)
  }

  // It passes over none that's clean.
  claim every id: SheetId {
    if id.format == after.format and 1 <= id.number <= last_number and not @has_work(id) {
      result is some(found) and distance_up(after, found) <= distance_up(after, id)
    }
  }

  for number in Int(after.number) + 1..=last_number {
    id = SheetId { ..after, number: u32(number) }
    if not @has_work(id) { return id }
  }

  for number in 1..=last_number {
    id = SheetId { ..after, number: u32(number) }
    if not @has_work(id) { return id }
  }

  none
}

spec fn distance_up(from: SheetId, to: SheetId) -> Int {
  if to.number > from.number {
    to.number - from.number
  } else {
    to.number + last_number - from.number
  }
}

pub fn Shelf.open(edit self, id: SheetId) {
  claim @open_sheet() == id
  claim every other: Format {
    other == id.format or @open_in(other) == (old self).open_in(other)
  }

  // Opening a sheet changes no work.
  claim identical(self, Shelf { ..old self, format: @format, last_open: @last_open })

  @format = id.format
  @last_open[id.format] = id.number
}

// Saves a step that the player took from the work `seen`. A tab that's been asleep may have seen
// less than is saved, and then this returns false.
pub fn Shelf.save_step(edit self, id: SheetId, seen: Work, next: Work) -> ignorable Bool {
  spec before = old self
  claim result == (before.work_on(id) == seen)
  claim if result { @work_on(id) == next }

  // No work is replaced but what the player was looking at.
  claim every other: SheetId {
    @work_on(other) == before.work_on(other) or (other == id and before.work_on(other) == seen)
  }

  // The player stays on that sheet, and finds either the step or the newer work.
  claim @open_sheet() == id and @ever_bound == before.ever_bound

  is_newest = @work_on(id) == seen
  if is_newest { @set_work(id, next) }
  @open(id)
  is_newest
}

fn Shelf.set_work(edit self, id: SheetId, work: Work) {
  if work == Work {} { _ = @works.swap_remove(id) } else { @works[id] = work }
}

// The newest save, with what a tab has done since `base` and couldn't save. `own` is that tab's
// shelf. Where both have changed the same thing, the save wins.
pub fn Shelf.merged(self, base: Shelf, own: Shelf) -> Shelf {
  // Nothing that another tab saved is spoiled, and no other work of this tab's is lost.
  claim every id: SheetId {
    result.work_on(id)
      == if @work_on(id) != base.work_on(id) { @work_on(id) } else { own.work_on(id) }
  }

  claim every size: Format {
    result.ever_bound.has(size) == (@ever_bound.has(size) or own.ever_bound.has(size))
  }

  // The player stays on the sheet that they're looking at.
  claim result.open_sheet() == own.open_sheet()

  var shelf = Shelf {
    ..self,
    ever_bound: @ever_bound + own.ever_bound.filter(size => not @ever_bound.has(size)),
    soaks_through: newer(@soaks_through, base.soaks_through, own.soaks_through),
    shows_pencil: newer(@shows_pencil, base.shows_pencil, own.shows_pencil),
  }

  for size, number in own.last_open {
    if @open_in(size) == base.open_in(size) { shelf.last_open[size] = number }
  }

  // A sheet that the tab started over is in `base` alone.
  begun = base.works.keys() + own.works.keys()
  for at, id in begun {
    invariant every it: SheetId {
      shelf.work_on(it)
        == if begun[..at].has(it) and @work_on(it) == base.work_on(it) {
          own.work_on(it)
        } else {
          @work_on(it)
        }
    }

    if @work_on(id) == base.work_on(id) { shelf.set_work(id, own.work_on(id)) }
  }

  shelf.open(own.open_sheet())
  shelf
}

fn newer<T: Equal + Copy>(saved: T, base: T, own: T) -> T {
  if saved == base { own } else { saved }
}

pub fn marks_on(sheet: Sheet) -> List<Mark> {
  claim records(result, sheet)

  clean = Sheet(sheet.puzzle)
  sheet.format()
    .panels()
    .filter(panel => mark_on(sheet, panel) != mark_on(clean, panel))
    .map(panel => mark_on(sheet, panel))
}

fn mark_on(sheet: Sheet, panel: Panel) -> Mark {
  Mark { panel, page: sheet.page_on(panel), way: sheet.way_of(panel) }
}

pub fn marked(puzzle: Puzzle, marks: [Mark]) -> Sheet {
  claim result.puzzle == puzzle
  claim every saved: Sheet {
    if saved.puzzle == puzzle and records(marks, saved) {
      every panel: Panel { mark_on(result, panel) == mark_on(saved, panel) }
    }
  }

  var sheet = Sheet(puzzle)
  for at, mark in marks {
    invariant sheet.puzzle == puzzle
    invariant every saved: Sheet {
      if saved.puzzle == puzzle and records(marks, saved) {
        every panel: Panel {
          mark_on(sheet, panel)
            == if marks[..at].any(it => it.panel == panel) {
              mark_on(saved, panel)
            } else {
              print_on(puzzle, panel)
            }
        }
      }
    }

    if mark.way is some(way) { sheet.set_way(mark.panel, way) }
    if mark.page is some(page) { sheet.write(mark.panel, page) }
  }

  sheet
}

spec fn print_on(puzzle: Puzzle, panel: Panel) -> Mark {
  Mark { panel, page: puzzle.printed_page(panel), way: puzzle.printed_way(panel) }
}

// Each mark is on the sheet, and each panel that the player has changed has its mark.
spec fn records(marks: [Mark], sheet: Sheet) -> Bool {
  (every mark in marks { mark == mark_on(sheet, mark.panel) }) and every panel: Panel {
    mark_on(sheet, panel) == print_on(sheet.puzzle, panel) or marks.any(it => it.panel == panel)
  }
}

// Every change is saved and read back before it's drawn, and that alters no panel.
pub proof fn a_sheet_comes_back_as_it_was(sheet: Sheet, panel: Panel) {
  spec back = marked(sheet.puzzle, marks_on(sheet))
  claim back.page_on(panel) == sheet.page_on(panel) and back.way_of(panel) == sheet.way_of(panel)
}
