import test_tabs { BrowserTab, css, open_tab, wait }
import ../player {
  bind_by_hints, bind_first_quarto, click_each, drawn_on, enter_number, open_filled, open_size,
  open_with_own_storage, open_work, own_route, square, write_on,
}
import ../rules/book { books_from }
import ../rules/examples { filled_as, fold_together, routes_to }
import ../rules/marks { marks_on }
import ../rules/packet { Packet }
import ../rules/paper { Format }
import ../rules/paper_model { flat_model }
import ../rules/puzzle { deal }
import ../rules/shelf { Work }

with test_tabs

test "the printout is the solved sheet, and nothing else" {
  tab = open_tab("/")
  bind_first_quarto(tab)
  expect tab.texts(css(".proofs .folio")) == ["4", "5", "1", "8", "6", "3", "7", "2"]
  expect tab.texts(css(".printout .folio")) == []
  tab.set_printing(true)
  expect measured_pages(tab, "front", 2, 2) == ["4", "5", "1v", "8v"]
  expect measured_pages(tab, "back", 2, 2) == ["6", "3", "7v", "2v"]
  expect tab.texts(css(".folds"))
    == ["Fold through every layer, so that page 2 meets 3, then 4 meets 5."]
  expect tab.texts(css("button")) == []
}

test "a large printout has what was on the board, with its sides lined up on either paper" {
  set_time_limit(120s)
  tab = open_tab("/")
  tab.set_reduced_motion(true)
  open_size(tab, "Duodecimo")
  tab.click("Ink soaks through")
  bind_by_hints(tab)
  tab.click("Unfold")
  fronts = "ABCDEFGHIJKL".chars.map(letter => drawn_on(tab, "front {letter}"))
  backs = "DCBAHGFELKJI".chars.map(letter => drawn_on(tab, "back {letter}"))
  tab.click("Undo")
  tab.set_printing(true)

  // These are the widths of A4 and Letter inside the margins, in pixels.
  for paper_width in [718, 740] {
    tab.resize(paper_width, 2200)
    expect measured_pages(tab, "front", 4, 3) == fronts
      and measured_pages(tab, "back", 4, 3) == backs
    [front, back] = tab.bounding_boxes(css(".printout .forme")) else panic("there are two sides")
    expect front.width == back.width and front.height == back.height
    expect (front.x + back.x + back.width - F64(paper_width)).abs() < 1.0
  }
}

// The leaves' letters as they're read across the front, and across the back.
table letters(format: Format) -> (Str, Str) {
  :quarto      => ("ABCD", "BADC")
  :sexto       => ("ABCDEF", "BADCFE")
  :octavo      => ("ABCDEFGH", "DCBAHGFE")
  :duodecimo   => ("ABCDEFGHIJKL", "DCBAHGFELKJI")
  :sextodecimo => ("ABCDEFGHIJKLMNOP", "DCBAHGFELKJIPONM")
}

test "in every size, the printout has each panel where the board has it, before and after binding" {
  set_time_limit(120s)
  format = each(Format.all)
  tab = open_filled(format)
  tab.set_reduced_motion(true)
  (front, back) = letters(format)
  fronts = front.chars.map(letter => drawn_on(tab, "front {letter}"))
  backs = back.chars.map(letter => drawn_on(tab, "back {letter}"))
  tab.set_printing(true)
  expect lettered(tab, "front") == front and lettered(tab, "back") == back
  tab.set_printing(false)
  click_each(tab, own_route(format))
  tab.set_printing(true)
  expect measured_pages(tab, "front", format.columns, format.rows) == fronts
  expect measured_pages(tab, "back", format.columns, format.rows) == backs
}

test "the printed directions fold the paper into the book, along creases that are all drawn" {
  set_time_limit(120s)
  format = each(Format.all)
  tab = open_filled(format)
  click_each(tab, own_route(format))
  tab.set_printing(true)
  [printing, folding, _] = tab.texts(css(".printout .directions li")) else panic("three directions")
  expect printing.contains("both sides of one sheet, flipping on the long edge")
  book = deal(format, 1).answer
  var paper = Packet(format)
  for pages in pairs_named(folding) { paper = fold_together(paper, book, pages) }
  expect books_from(paper).has(book)
  sheet = tab.bounding_box(css(".printout .front .forme"))
  drawn = tab.bounding_boxes(css(".printout .front .crease")).map(line => {
    if line.height > line.width {
      "column {((line.x - sheet.x) / sheet.width * F64(format.columns)).to_fixed(1)}"
    } else {
      "row {((line.y - sheet.y) / sheet.height * F64(format.rows)).to_fixed(1)}"
    }
  })

  expect drawn
    == List.filled_by(format.columns - 1, at => "column {at + 1}.0")
      + List.filled_by(format.rows - 1, at => "row {at + 1}.0")
}

fn pairs_named(words: Str) -> List<(Int, Int)> {
  pages = words.replace(",", "").replace(".", "").words().filter_map(word => word.to_int())
  pages.chunks(2).map(pair => (pair[0], pair[1]))
}

test "following a booklet's directions staples every leaf, whichever folds bound it" (
  format: Format,
  number: u32,
  route: u16,
) {
  set_time_limit(120s)
  puzzle = deal(format, number)
  book = puzzle.answer
  routes = routes_to(book, Packet(format))
  work = Work { marks: marks_on(filled_as(puzzle, book)), moves: routes[route % routes.size] }
  tab = open_work(format, number: number, work: work)
  var packet = Packet(format), paper = flat_model(format)
  for pages in pairs_named(tab.texts(css(".folds")).join("")) {
    packet = fold_together(packet, book, pages)
  }

  for move in packet.moves { paper = paper.after(move) }

  // The staple goes between the last two pages that are named.
  words = tab.texts(css(".directions li")).join(" ").lower_ascii()
  (before, some(_)) = words.cut_text("staple") else panic("there's a staple")
  (even, odd) = pairs_named(words).last() else panic("pages are named")
  between = (book.panel_of(even).leaf, book.panel_of(odd).leaf)
  expect paper.leaves_stapled(between, before.contains("trim")) == format.leaf_count()
}

test "in every size, the longest directions fit under the booklet on A4 and Letter" {
  set_time_limit(120s)
  format = each(Format.all)
  fold_count = format.columns + format.rows - 2
  for number in 1..=100 {
    puzzle = deal(format, u32(number))
    moves = routes_to(puzzle.answer, Packet(format))
        .first_where(route => route.count(move => move != :turn_over) == fold_count)
      else continue
    work = Work { marks: marks_on(filled_as(puzzle, puzzle.answer)), moves }
    tab = open_work(format, number: u32(number), work: work)

    // Inside the margins, A4 is the narrower, and Letter is the shorter. These are in pixels.
    tab.resize(718, 2200)
    tab.set_printing(true)
    expect pairs_named(tab.texts(css(".printout .folds")).join("")).size == fold_count
    expect tab.bounding_box(css(".printout .front")).height <= 980.0
    return
  }

  panic("no sheet is folded along every crease")
}

test "before the book is bound, the printout is the puzzle and gives nothing away" {
  tab = open_tab("/")
  write_on(tab, "back A", 3)
  tab.set_printing(true)
  expect tab.texts(css(".page")) == ["5", "3"] and tab.count(css(".folio")) == 0
}

// Measures where each page number lands on the paper. One in the top half of its panel is at the
// foot of a page that's upside down.
fn measured_pages(tab: BrowserTab, side: Str, columns: Int, rows: Int) -> List<Text> {
  paper = tab.bounding_box(css(".printout .{side} .forme"))
  numbers = tab.texts(css(".printout .{side} .folio"))
  var found = List.filled(columns * rows, Text(""))
  for at, box in tab.bounding_boxes(css(".printout .{side} .folio")) {
    column = ((box.x - paper.x) / paper.width * F64(columns)).floor().to_int_clamped(0, 99)
    half_row = ((box.y - paper.y) / paper.height * F64(2 * rows)).floor().to_int_clamped(0, 99)
    found[half_row / 2 * columns + column] = numbers[at] + if half_row % 2 == 0 { "v" } else { "" }
  }

  found
}

// The letters on one side of an unsolved printout, in the order of where they land on the paper.
fn lettered(tab: BrowserTab, side: Str) -> Text {
  found = tab.texts(css(".printout .{side} .letter"))
  boxes = tab.bounding_boxes(css(".printout .{side} .paper"))
  places = boxes.map(box => (box.y.to_int_clamped(0, 9999), box.x.to_int_clamped(0, 9999)))
  List.filled_by(found.size, at => at).sorted_by(at => places[at]).map(at => found[at]).join("")
}

// If real paper may be tucked into itself, sextodecimo no. 7 has three answers.
test "the rules and the printed directions both say that a fold takes every layer" {
  tab = open_tab("/")
  expect tab.has_text(css("#lore"), "through every layer")
  bind_first_quarto(tab)
  tab.set_printing(true)
  expect tab.has_text(css(".printout .folds"), "through every layer")
}

test "every word is printed on its own page, clear of the edges that are trimmed" {
  set_time_limit(120s)
  tab = open_tab("/")
  tab.set_reduced_motion(true)
  open_size(tab, "Sextodecimo")

  // The first sheet has every spell but the last, so this takes the second too.
  if each(false, true) { tab.click("Another sheet") }
  tab.click("Ink soaks through")
  bind_by_hints(tab)
  tab.set_printing(true)
  for side in ["front", "back"] {
    for at in 1..=16 {
      page = ".printout .{side} .impression:nth-of-type({at})"
      paper = tab.bounding_box(css("{page} .stock"))
      trim = paper.width / 20.0
      lines = tab.bounding_boxes(css("{page} text"))
      expect not lines.is_empty()
      for line in lines {
        expect paper.x + trim <= line.x and line.x + line.width <= paper.x + paper.width - trim
        expect paper.y + trim <= line.y and line.y + line.height <= paper.y + paper.height - trim
      }
    }
  }
}

fn open_third_octavo() -> BrowserTab {
  tab = open_tab("/")
  open_size(tab, "Octavo")
  enter_number(tab, "3")
  tab
}

fn bind_third_octavo(tab: BrowserTab) {
  click_each(tab, [
    "Pencil", "Turn over", "Fold the bottom row up", "Fold the right column over",
    "Fold the right column over", "Fold the left column over", "Ink them in",
  ])
  expect tab.is_visible("Your book")
}

// The directions after the one about printing, which have to be the same on screen and on paper.
fn binding_directions(tab: BrowserTab) -> List<Text> {
  on_screen = tab.texts(css(".bench .directions li"))
  tab.set_printing(true)
  expect tab.texts(css(".printout .directions li")) == on_screen
  on_screen[1..]
}

fn trim_and_staple(middle: Str) -> Text {
  "Trim the three edges other than the last fold. Then open the book at its middle, between pages {middle}, and staple or sew through that crease."
}

test "the third octavo is trimmed, and then stapled at its middle, which isn't its last fold" {
  tab = open_third_octavo()
  bind_third_octavo(tab)
  expect binding_directions(tab) == [
    "Fold through every layer, so that page 2 meets 3, then 8 meets 9, then 4 meets 5, then 12 meets 13.",
    trim_and_staple("8 and 9"),
  ]
}

test "duodecimo no. 21 is folded last between 18 and 19, and stapled between 12 and 13" {
  tab = open_work(:duodecimo, number: 21)
  click_each(tab, [
    "Pencil", "Fold the bottom row up", "Turn over", "Fold the bottom row up",
    "Fold the left column over", "Fold the left column over", "Fold the left column over",
    "Ink them in",
  ])
  [folding, finishing] = binding_directions(tab) else panic("two more directions")
  expect folding.ends_with("then 18 meets 19.") and finishing == trim_and_staple("12 and 13")
}

test "each size's directions name its own middle pages" {
  set_time_limit(120s)
  (format, middle) =
    each((Format.quarto, "4 and 5"), (Format.sexto, "6 and 7"), (Format.sextodecimo, "16 and 17"))
  tab = open_filled(format)
  click_each(tab, own_route(format))
  expect binding_directions(tab)[1] == trim_and_staple(middle)
}

// Each panel of a printed puzzle that isn't bare, such as "front E: 8, hat".
fn marks_on_paper(tab: BrowserTab, format: Format) -> List<Text> {
  var found = List<Text>()
  for side in ["front", "back"] {
    for at in 1..=format.leaf_count() {
      panel = ".printout .{side} .forme > g:nth-of-type({at})"
      var marks = tab.texts(css("{panel} .page"))
      if tab.count(css("{panel} .hat")) > 0 {
        marks.push(if tab.count(css("{panel} .upside-down")) > 0 { "turned hat" } else { "hat" })
      }

      if tab.count(css("{panel} .wax")) > 0 {
        marks.push(tab.attribute(css("{panel} .wax"), "data-seal") else panic("a seal has a name"))
      }

      letter = tab.texts(css("{panel} .letter")).join("")
      if not marks.is_empty() { found.push("{side} {letter}: {marks.join(", ")}") }
    }
  }

  found
}

fn expect_words(tab: BrowserTab, name: Str, pages: Int, stitched_sum: Int) {
  expect tab.texts(css(".printout h1")) == ["The Spellbook’s Loose Sheet · {name}"]
  words = tab.texts(css(".printout .words li")).join(" ")
  for phrase in [
    "both sides of one sheet, flipping on the long edge. Cut round the outline.",
    "a book of {pages} pages",
    "its page number and its way up, using each number once",
    "from 1 to {pages},",
    "upside down has its number in the corner too",
    "same letter are the two sides of a leaf: 1 and 2,",
    "stitches add up to {stitched_sum}. With their hats on top, the odd one is on the right.",
    "row stands one way up, on both sides. The next row stands the other way.",
    "seals are on facing pages, which are an even page and the next.",
    "through every layer, with no tucking in",
    "presses together become facing pages",
    "The last fold is the spine, along the stitches.",
  ] {
    expect words.contains(phrase)
  }
}

test "the browser's own Print has the heading and the words, and the player's ink" {
  tab = open_third_octavo()
  write_on(tab, "back E", 7)
  tab.set_printing(true)
  expect_words(tab, "Octavo no. 3", 16, 17)
  expect tab.texts(css(".printout .page")) == ["8", "3", "7"]
  expect marks_on_paper(tab, :octavo).has("back E: 7, hat")
}

test "the paper has every rule that How to play pictures" {
  tab = open_tab("/")
  titles = tab.texts(css("#lore .picture + h3"))
  tab.set_printing(true)
  expect titles.size == 5 and tab.texts(css(".printout .back b")) == titles.map(it => "{it}.")
}

test "the booklet has its pages and its three directions, and no heading or rules" {
  tab = open_third_octavo()
  bind_third_octavo(tab)
  tab.click("Print the booklet")
  tab.set_printing(true)
  expect_booklet(tab)
}

fn expect_booklet(tab: BrowserTab) {
  expect tab.count(css(".printout .folio")) == 16
    and tab.count(css(".printout .directions li")) == 3
  expect tab.count(css(".printout section > :not(.forme, .directions)")) == 0
}

test "in every size, the heading is whole and above the outline, and the other words are below it" {
  set_time_limit(120s)
  format = each(Format.all)
  tab = open_work(format, number: 999_999)
  tab.resize(718, 2200)
  tab.set_printing(true)
  expect_words(tab, "{format.title} no. 999999", format.page_count(), format.page_count() + 1)
  heading = tab.bounding_box(css(".printout h1"))
  expect heading.y + heading.height < tab.bounding_box(css(".printout .front .outline")).y
  expect not tab.overflows_horizontally(css("html"))
  for side in ["front", "back"] {
    outline = tab.bounding_box(css(".printout .{side} .outline"))
    expect tab.bounding_box(css(".printout .{side} .words")).y > outline.y + outline.height
  }
}

fn expect_third_octavo_as_dealt(tab: BrowserTab) {
  expect_words(tab, "Octavo no. 3", 16, 17)
  expect marks_on_paper(tab, :octavo)
    == ["front E: 8, hat", "back D: moon", "back A: turned hat", "back H: moon", "back G: 3, hat"]
  expect tab.texts(css(".printout text:not(.letter)")) == ["8", "3"]
  expect not tab.screen().contains("meet")
}

test "Print the puzzle gives the clues, the heading and the words" {
  tab = open_third_octavo()
  tab.click("Print the puzzle")
  tab.set_printing(true)
  expect_third_octavo_as_dealt(tab)
}

test "a larger puzzle has its own name and numbers" {
  tab = open_work(:duodecimo, number: 4)
  tab.click("Print the puzzle")
  tab.set_printing(true)
  expect_words(tab, "Duodecimo no. 4", 24, 25)
  expect tab.texts(css(".printout .page")) == ["10", "2"]
  marks = marks_on_paper(tab, :duodecimo)
  expect ["front C: 10,", "front K: 2,"].all(start => marks.any(it => it.starts_with(start)))
}

test "ink, hats and pencil stay off the puzzle, and stay on the screen and in the browser's Print" {
  tab = open_third_octavo()
  write_on(tab, "back E", 7)
  tab.click(square("front A"))
  for button in ["Turn", "Pencil"] { tab.click(button) }
  pencilled = tab.texts(css(".board .pencil"))
  tab.click("Print the puzzle")
  tab.set_printing(true)
  expect_third_octavo_as_dealt(tab)
  tab.set_printing(false)
  expect drawn_on(tab, "back E") == "7" and drawn_on(tab, "front A") == "v"
  expect not pencilled.is_empty() and tab.texts(css(".board .pencil")) == pencilled
  expect tab.texts(css("#to-go")) == ["13 pages to place"]
  tab.set_printing(true)
  expect tab.texts(css(".printout .page")) == ["8", "3", "7"]
}

test "a bound sheet's puzzle has nothing of the book, which can still be printed afterward" {
  tab = open_third_octavo()
  bind_third_octavo(tab)
  tab.click("Print the puzzle")
  tab.set_printing(true)
  expect_third_octavo_as_dealt(tab)
  tab.set_printing(false)
  expect tab.is_visible("Your book")
  tab.set_printing(true)
  expect_booklet(tab)
}

test "in every size, the puzzle prints the same whether it's new, filled in or bound" {
  set_time_limit(120s)
  format = each(Format.all)
  (fresh, tab) = (open_with_own_storage(), open_filled(format))
  open_size(fresh, format.title)
  fresh.set_printing(true)
  if each(false, true) { click_each(tab, own_route(format)) }
  tab.click("Print the puzzle")
  tab.set_printing(true)
  expect marks_on_paper(tab, format) == marks_on_paper(fresh, format)
  expect tab.screen() == fresh.screen()
}

test "a half-typed number goes on the sheet, and not on the puzzle" {
  tab = open_third_octavo()
  tab.press_in(square("front A"), "1")
  tab.click("Print the puzzle")
  wait(2s)
  expect drawn_on(tab, "front A") == "1v"
  tab.set_printing(true)
  expect_third_octavo_as_dealt(tab)
}

test "on a narrow screen, Tab and Enter print the puzzle with the longest number" {
  tab = open_work(:octavo, number: 999_999)
  tab.resize(390, 800)
  tab.click("Turn")
  tab.focus("How to play")
  tab.press("tab")
  expect tab.is_focused("Print the puzzle") and not tab.overflows_horizontally(css("html"))
  tab.press("enter")
  expect tab.count(css(".board .ink > :not(.printed) > .hat")) == 1
  tab.set_printing(true)
  expect_words(tab, "Octavo no. 999999", 16, 17)
  expect tab.count(css(".printout .ink > :not(.printed) > .hat")) == 0
}
