// What's saved between visits. It's plain data, which is played back through the rules when it's
// read, so nothing that's been tampered with can get round them.
import json { Json }
import ./marks { Mark, marked }
import ./old_shelf { OldShelf }
import ./packet { Move, folded }
import ./paper { Format }
import ./puzzle { Puzzle, deal, deal_each }
import ./sheet_id { SheetId, last_number }
import ./verdict { bound_book }

// What the player has done on one sheet. One that's clean, flat and face up has `Work {}`.
pub data Work { marks: List<Mark> = [], moves: List<Move> = [] }

pub data Shelf {
  format: Format = :quarto,
  last_open: Map<Format, u32> = Map(),
  works: Map<SheetId, Work> = Map(),
  ever_bound: List<Format> = [],
  soaks_through: Bool = false,
  shows_pencil: Bool = false,
}

pub Shelf is Json {
  is_saved = true
  version = 2

  fn upgrade(take old: OldShelf) -> Shelf { old.upgraded() }
}

pub fn Shelf.open_sheet(self) -> SheetId { @open_in(@format) }

pub fn Shelf.open_in(self, format: Format) -> SheetId {
  SheetId { format, number: @last_open.get(format) else 1 }
}

pub fn Shelf.work_on(self, id: SheetId) -> Work { @works.get(id) else Work {} }

pub fn Shelf.has_work(self, id: SheetId) -> Bool {
  claim result == not (@work_on(id).marks.is_empty() and @work_on(id).moves.is_empty())

  @work_on(id) != Work {}
}

// The numbers of the sheets of one size that have work.
pub fn Shelf.numbers_with_work(self, format: Format) -> List<u32> {
  claim every number: u32 { result.has(number) == @has_work(SheetId { format, number }) }
  claim every at in 1..result.size { result[at - 1] < result[at] }

  @works.keys().filter(id => id.format == format and @has_work(id)).map(id => id.number).sorted()
}

// A sheet in the list of those that have work.
pub data Listed { key number: u32, is_bound: Bool }

pub fn Shelf.listing(self, format: Format) -> List<Listed> {
  claim result.map(it => it.number) == @numbers_with_work(format)

  // A sheet is marked as bound just when opening it would show the book.
  claim every it in result {
    if deal(format, it.number) returns puzzle {
      it.is_bound == @work_on(SheetId { format, number: it.number }).binds(puzzle)
    }
  }

  numbers = @numbers_with_work(format)
  puzzles = deal_each(format, numbers)
  List.filled_by(numbers.size, at => Listed {
    number: numbers[at],
    is_bound: @work_on(SheetId { format, number: numbers[at] }).binds(puzzles[at]),
  })
}

fn Work.binds(self, puzzle: Puzzle) -> Bool {
  bound_book(marked(puzzle, @marks), folded(puzzle.format(), @moves)) is not none
}

// The next sheet up that has no work, going round from the last to the first.
pub fn Shelf.next_clean(self, after: SheetId) -> SheetId? {
  claim if result is some(id) {
    id.format == after.format and 1 <= id.number <= last_number and not @has_work(id)
  }

  // It passes over none that's clean.
  claim every id: SheetId {
    if id.format == after.format and 1 <= id.number <= last_number and not @has_work(id) {
      result is some(found) and distance_up(after, found) <= distance_up(after, id)
    }
  }

  for number in Int(after.number) + 1..=last_number {
    id = SheetId { ..after, number: u32(number) }
    if not @has_work(id) { return id }
  }

  for number in 1..=last_number {
    id = SheetId { ..after, number: u32(number) }
    if not @has_work(id) { return id }
  }

  none
}

spec fn distance_up(from: SheetId, to: SheetId) -> Int {
  if to.number > from.number {
    to.number - from.number
  } else {
    to.number + last_number - from.number
  }
}

pub fn Shelf.open(edit self, id: SheetId) {
  claim @open_sheet() == id
  claim every other: Format {
    other == id.format or @open_in(other) == (old self).open_in(other)
  }

  // Opening a sheet changes no work.
  claim identical(self, Shelf { ..old self, format: @format, last_open: @last_open })

  @format = id.format
  @last_open[id.format] = id.number
}

// Saves a step that the player took from the work `seen`. A tab that's been asleep may have seen
// less than is saved, and then this returns false.
pub fn Shelf.save_step(edit self, id: SheetId, seen: Work, next: Work) -> ignorable Bool {
  spec before = old self
  claim result == (before.work_on(id) == seen)
  claim if result { @work_on(id) == next }

  // No work is replaced but what the player was looking at.
  claim every other: SheetId {
    @work_on(other) == before.work_on(other) or (other == id and before.work_on(other) == seen)
  }

  // The player stays on that sheet, and finds either the step or the newer work.
  claim @open_sheet() == id and @ever_bound == before.ever_bound

  is_newest = @work_on(id) == seen
  if is_newest { @set_work(id, next) }
  @open(id)
  is_newest
}

// Only a sheet that has work takes any room in the save.
pub fn Shelf.set_work(edit self, id: SheetId, work: Work) {
  if work == Work {} { _ = @works.swap_remove(id) } else { @works[id] = work }
}
