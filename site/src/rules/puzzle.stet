// Clues, and how a puzzle is dealt.
import random { Rng }
import ./book { Book, are_facing }
import ./foldings { all_books }
import ./paper { Format, Panel, Way }

pub type Clue = number(Panel, Int, Way) | upside_down(Panel) | facing(Panel, Panel)

// Each facing pair is marked with a seal of its own.
pub type Seal = moon | flame | leaf

pub type Puzzle { pub readonly answer: Book, pub readonly clues: List<Clue> }
  claim fits(@answer, @clues)
  // There's a seal for every facing pair.
  claim pair_count(@clues) <= Seal.all.size

spec fn pair_count(clues: [Clue]) -> Int { clues.count(clue => clue is :facing(_, _)) }

pub fn Puzzle.format(self) -> Format { @answer.format }

pub fn Clue.panels(self) -> List<Panel> {
  match self {
    :number(panel, _, _) | :upside_down(panel) => [panel]
    :facing(a, b) => [a, b]
  }
}

pub fn Clue.is_true_of(self, book: Book) -> Bool {
  format = book.format
  match self {
    :number(panel, page, way) =>
      format.has(panel.leaf) and book.page_on(panel) == page and book.way_of(panel.leaf) == way
    :upside_down(panel) => format.has(panel.leaf) and book.way_of(panel.leaf) == :upside_down
    :facing(a, b) =>
      format.has(a.leaf) and format.has(b.leaf) and are_facing(book.page_on(a), book.page_on(b))
  }
}

pub fn fits(book: Book, clues: [Clue]) -> Bool { clues.all(clue => clue.is_true_of(book)) }

// How many page numbers and facing pairs a puzzle starts with. It gets more numbers if it needs
// them.
table opening_counts(format: Format) -> (Int, Int) {
  :quarto or :sexto => (1, 1)
  :octavo           => (2, 1)
  :duodecimo        => (2, 2)
  :sextodecimo      => (2, 3)
}

// The same format and number always give the same puzzle.
pub fn deal(format: Format, number: Int) -> Puzzle {
  claim result.format() == format

  // No other book that the sheet can be folded into fits the clues.
  claim every book in all_books(format) {
    if fits(book, result.clues) { book == result.answer }
  }

  deal_from(all_books(format), format, number)
}

// Listing a size's books is most of the work of dealing, so this does it once for all the numbers.
pub fn deal_each(format: Format, numbers: [u32]) -> List<Puzzle> {
  claim result.size == numbers.size
  claim every at, number in numbers {
    if deal(format, number) returns puzzle { result[at] == puzzle }
  }

  books = all_books(format)
  numbers.map(number => deal_from(books, format, number))
}

fn deal_from(books: [Book], format: Format, number: Int) -> Puzzle {
  var rng = random.stream(number, Int(format))
  answer = rng.choice(books) else panic("every sheet makes some book")
  opening = opening_clues(answer, edit rng)
  Puzzle { answer, clues: with_one_answer(answer, books, opening, edit rng) }
}

// Adds a page number for each rival that the clues so far would let through.
fn with_one_answer(
  answer: Book,
  books: [Book],
  take clues: List<Clue>,
  edit rng: Rng,
) -> List<Clue> {
  require fits(answer, clues)
  claim fits(answer, result) and pair_count(result) == pair_count(clues)
  claim every book in books {
    if fits(book, result) { book == answer }
  }

  var kept = clues
  for at, rival in books {
    // A new clue never lets a book back in, so one pass is enough.
    invariant every book in books[..at] {
      if fits(book, kept) { book == answer }
    }

    if rival == answer or not fits(rival, kept) { continue }
    var panels = answer.format.panels()
    rng.shuffle(edit panels)
    clue = panels.map(panel => number_on(answer, panel)).first_where(it => not it.is_true_of(rival))
      else panic("two books differ on some panel")
    kept.push(clue)
  }

  kept
}

fn number_on(book: Book, panel: Panel) -> Clue {
  :number(panel, book.page_on(panel), book.way_of(panel.leaf))
}

// A book is a nest of folios, each of which is two stitched leaves, and one number gives away a
// folio's four pages. A facing pair ties a folio to the next one in. So that no clue repeats
// another, each number goes in a different run of tied folios.
fn opening_clues(answer: Book, edit rng: Rng) -> List<Clue> {
  claim pair_count(result) <= Seal.all.size

  (number_count, tied_count) = opening_counts(answer.format)
  last = answer.format.page_count()
  folios = List.filled_by(last / 4, folio => folio)
  tied = rng.sample(folios[..folios.size - 1], tied_count)

  var clues = List<Clue>()
  for folio in tied {
    left = if rng.chance(0.5) { 2 * folio + 2 } else { last - 2 * folio - 2 }
    clues.push(:facing(answer.panel_of(left), answer.panel_of(left + 1)))
  }

  for folio in rng.sample(folios.filter(folio => not tied.has(folio)), number_count) {
    pages = [2 * folio + 1, 2 * folio + 2, last - 2 * folio - 1, last - 2 * folio]
    panel = bare_panel(pages.map(page => answer.panel_of(page)), clues, edit rng)
    clues.push(number_on(answer, panel))
  }

  inverted = answer.format.panels().filter(panel => answer.way_of(panel.leaf) == :upside_down)
  for _ in 0..answer.format.rows / 2 {
    clues.push(:upside_down(bare_panel(inverted, clues, edit rng)))
  }

  clues
}

// One of these panels that has no clue on it yet.
fn bare_panel(panels: [Panel], clues: [Clue], edit rng: Rng) -> Panel {
  bare = panels.filter(panel => clues.all(clue => not clue.panels().has(panel)))
  rng.choice(bare) else panic("there are more panels than clues")
}

// The facing pairs, in the order that their seals are given out.
pub fn Puzzle.facing_pairs(self) -> List<(Panel, Panel)> {
  claim result.size <= Seal.all.size
  claim every a: Panel {
    every b: Panel { result.has((a, b)) == @clues.has(:facing(a, b)) }
  }

  @clues.filter_map(clue => if clue is :facing(a, b) { some((a, b)) } else { none })
}

pub fn Puzzle.seal_on(self, panel: Panel) -> Seal? {
  Seal.all[try @facing_pairs().find_where(((a, b)) => a == panel or b == panel)]
}

pub fn Puzzle.facing_partner(self, panel: Panel) -> Panel? {
  claim if result is some(other) { Clue.facing(panel, other).is_true_of(@answer) }
  claim if result is some(other) {
    @clues.has(:facing(panel, other)) or @clues.has(:facing(other, panel))
  }

  (a, b) = try @facing_pairs().first_where(((a, b)) => a == panel or b == panel)
  if a == panel { b } else { a }
}

pub fn Puzzle.printed_page(self, panel: Panel) -> Int? {
  claim if result is some(page) { @format().has(panel.leaf) and @answer.page_on(panel) == page }
  claim (result is not none)
    == any clue in @clues { clue is :number(place, _, _) and place == panel }

  for clue in @clues {
    if clue is :number(place, page, _) and place == panel { return page }
  }

  none
}

// The first panel that has a printed number, and that number.
pub fn Puzzle.first_printed(self) -> (Panel, Int) {
  @format().panels().filter_map(panel => (panel, try @printed_page(panel))).first()
    else panic("every puzzle has a printed number")
}

pub fn Puzzle.printed_way(self, panel: Panel) -> Way? {
  claim if result is some(way) {
    @format().has(panel.leaf) and @answer.way_of(panel.leaf) == way
  }

  claim (result is not none)
    == (@printed_page(panel) is not none or @clues.has(:upside_down(panel)))

  for clue in @clues {
    if clue is :number(place, _, way) and place == panel { return way }
    if clue == :upside_down(panel) { return :upside_down }
  }

  none
}

pub data PrintedHat { panel: Panel, way: Way }

// Each row stands the other way from the last, so one printed hat tells them all.
pub fn PrintedHat.way_for(self, panel: Panel) -> Way {
  if @panel.leaf.row % 2 == panel.leaf.row % 2 { @way } else { @way.turned() }
}

pub fn Puzzle.first_hat(self) -> PrintedHat? {
  panel = try @format().panels().first_where(it => @printed_way(it) is not none)
  PrintedHat { panel, way: try @printed_way(panel) }
}

// The way up that a panel has to be.
pub fn Puzzle.way_by_hats(self, panel: Panel) -> Way {
  hat = @first_hat() else panic("every puzzle has a printed hat")
  hat.way_for(panel)
}

// Whether a book agrees with what the player can see: each printed number, hat and seal.
pub spec fn fits_print(book: Book, puzzle: Puzzle) -> Bool {
  (every panel: Panel {
    if puzzle.printed_page(panel) is some(page) { book.page_on(panel) == page }
  })
    and (every panel: Panel {
      if puzzle.printed_way(panel) is some(way) { book.way_of(panel.leaf) == way }
    })
    and every a: Panel {
      every b: Panel {
        if a != b and puzzle.seal_on(a) is not none and puzzle.seal_on(a) == puzzle.seal_on(b) {
          are_facing(book.page_on(a), book.page_on(b))
        }
      }
    }
}

// The print tells the player every clue, and nothing more.
pub proof fn every_clue_can_be_seen(puzzle: Puzzle, book: Book) {
  require book.format == puzzle.format()
  claim fits_print(book, puzzle) == fits(book, puzzle.clues)

  prove every clue in puzzle.clues {
    if fits_print(book, puzzle) { clue.is_true_of(book) }
  } by {
    if clue is :facing(a, b) { a_pair_shares_a_seal(puzzle, a, b) }
    if clue is :number(panel, page, way) {
      prove puzzle.printed_page(panel) == page and puzzle.printed_way(panel) == way
    }
  }

  prove if fits_print(book, puzzle) { fits(book, puzzle.clues) }
}

// Of all the books that a sheet can make, its answer alone agrees with what the player can see.
pub proof fn the_print_allows_one_answer(format: Format, number: Int, book: Book) {
  require all_books(format).has(book)
  claim if deal(format, number) returns puzzle {
    fits_print(book, puzzle) == (book == puzzle.answer)
  }

  if deal(format, number) returns puzzle { every_clue_can_be_seen(puzzle, book) }
}

// A page faces only one other, so no panel needs two seals.
proof fn a_pair_shares_a_seal(puzzle: Puzzle, a: Panel, b: Panel) {
  require puzzle.clues.has(:facing(a, b))
  claim a != b and puzzle.seal_on(a) is not none and puzzle.seal_on(a) == puzzle.seal_on(b)

  prove puzzle.facing_pairs().has((a, b))
  prove every pair in puzzle.facing_pairs() {
    (pair.0 == a or pair.1 == a) == (pair.0 == b or pair.1 == b)
  } by {
    prove puzzle.clues.has(:facing(pair.0, pair.1))
  }
}
