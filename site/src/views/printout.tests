import test_tabs { BrowserTab, css, open_tab }
import ../player {
  bind_by_hints, bind_first_quarto, drawn_on, fold, open_filled, open_size, own_route, write_on,
}
import ../rules/book { books_from }
import ../rules/examples { fold_together }
import ../rules/packet { Packet }
import ../rules/puzzle { deal }
import ../rules/paper { Format }

with test_tabs

test "the printout is the solved sheet, and nothing else" {
  tab = open_tab("/")
  bind_first_quarto(tab)
  expect tab.texts(css(".proofs .folio")) == ["4", "5", "1", "8", "6", "3", "7", "2"]
  expect tab.texts(css(".printout .folio")) == []
  tab.set_printing(true)
  expect printed(tab, "front", 2, 2) == ["4", "5", "1v", "8v"]
  expect printed(tab, "back", 2, 2) == ["6", "3", "7v", "2v"]
  expect tab.texts(css(".folds"))
    == ["Fold through every layer, so that page 2 meets 3, then 4 meets 5."]
  expect tab.texts(css("button")) == []
}

test "a large printout has what was on the board, with its sides lined up on either paper" {
  set_time_limit(120s)
  tab = open_tab("/")
  tab.set_reduced_motion(true)
  open_size(tab, "Duodecimo")
  tab.click("Ink soaks through")
  bind_by_hints(tab)
  tab.click("Unfold")
  fronts = "ABCDEFGHIJKL".chars.map(letter => drawn_on(tab, "front {letter}"))
  backs = "DCBAHGFELKJI".chars.map(letter => drawn_on(tab, "back {letter}"))
  tab.click("Undo")
  tab.set_printing(true)

  // These are the widths of A4 and Letter inside the margins, in pixels.
  for paper_width in [718, 740] {
    tab.resize(paper_width, 2200)
    expect printed(tab, "front", 4, 3) == fronts and printed(tab, "back", 4, 3) == backs
    [front, back] = tab.bounding_boxes(css(".printout .forme")) else panic("there are two sides")
    expect front.width == back.width and front.height == back.height
    expect (front.x + back.x + back.width - F64(paper_width)).abs() < 1.0
  }
}

// The leaves' letters as they're read across the front, and across the back.
table letters(format: Format) -> (Str, Str) {
  :quarto      => ("ABCD", "BADC")
  :sexto       => ("ABCDEF", "BADCFE")
  :octavo      => ("ABCDEFGH", "DCBAHGFE")
  :duodecimo   => ("ABCDEFGHIJKL", "DCBAHGFELKJI")
  :sextodecimo => ("ABCDEFGHIJKLMNOP", "DCBAHGFELKJIPONM")
}

test "in every size, the printout has each panel where the board has it, before and after binding" {
  set_time_limit(120s)
  format = each(Format.all)
  tab = open_filled(format)
  tab.set_reduced_motion(true)
  (front, back) = letters(format)
  fronts = front.chars.map(letter => drawn_on(tab, "front {letter}"))
  backs = back.chars.map(letter => drawn_on(tab, "back {letter}"))
  tab.set_printing(true)
  expect lettered(tab, "front") == front and lettered(tab, "back") == back
  tab.set_printing(false)
  fold(tab, own_route(format))
  tab.set_printing(true)
  expect printed(tab, "front", format.columns, format.rows) == fronts
  expect printed(tab, "back", format.columns, format.rows) == backs
}

test "the printed directions fold the paper into the book, along creases that are all drawn" {
  set_time_limit(120s)
  format = each(Format.all)
  tab = open_filled(format)
  fold(tab, own_route(format))
  tab.set_printing(true)
  [printing, folding, _] = tab.texts(css(".printout .directions li")) else panic("three directions")
  expect printing.contains("both sides of one sheet, flipping on the long edge")
  book = deal(format, 1).answer
  var paper = Packet(format)
  for pair in folding
      .replace(",", "")
      .replace(".", "")
      .words()
      .filter_map(word => word.to_int())
      .chunks(2) {
    paper = fold_together(paper, book, (pair[0], pair[1]))
  }

  expect books_from(paper).has(book)
  sheet = tab.bounding_box(css(".printout .front .forme"))
  drawn = tab.bounding_boxes(css(".printout .front .crease")).map(line => {
    if line.height > line.width {
      "column {((line.x - sheet.x) / sheet.width * F64(format.columns)).to_fixed(1)}"
    } else {
      "row {((line.y - sheet.y) / sheet.height * F64(format.rows)).to_fixed(1)}"
    }
  })

  expect drawn
    == List.filled_by(format.columns - 1, at => "column {at + 1}.0")
      + List.filled_by(format.rows - 1, at => "row {at + 1}.0")
}

test "before the book is bound, the printout is the puzzle and gives nothing away" {
  tab = open_tab("/")
  write_on(tab, "back A", 3)
  tab.set_printing(true)
  expect tab.texts(css(".page")) == ["5", "3"] and tab.count(css(".folio")) == 0
}

// Measures where each page number lands on the paper. One in the top half of its panel is at the
// foot of a page that's upside down.
fn printed(tab: BrowserTab, side: Str, columns: Int, rows: Int) -> List<Text> {
  paper = tab.bounding_box(css(".printout .{side} .forme"))
  numbers = tab.texts(css(".printout .{side} .folio"))
  var found = List.filled(columns * rows, Text(""))
  for at, box in tab.bounding_boxes(css(".printout .{side} .folio")) {
    column = ((box.x - paper.x) / paper.width * F64(columns)).floor().to_int_clamped(0, 99)
    half_row = ((box.y - paper.y) / paper.height * F64(2 * rows)).floor().to_int_clamped(0, 99)
    found[half_row / 2 * columns + column] = numbers[at] + if half_row % 2 == 0 { "v" } else { "" }
  }

  found
}

// The letters on one side of an unsolved printout, in the order of where they land on the paper.
fn lettered(tab: BrowserTab, side: Str) -> Text {
  found = tab.texts(css(".printout .{side} .letter"))
  boxes = tab.bounding_boxes(css(".printout .{side} .paper"))
  places = boxes.map(box => (box.y.to_int_clamped(0, 9999), box.x.to_int_clamped(0, 9999)))
  List.filled_by(found.size, at => at).sorted_by(at => places[at]).map(at => found[at]).join("")
}

// If real paper may be tucked into itself, sextodecimo no. 7 has three answers.
test "the rules and the printed directions both say that a fold takes every layer" {
  tab = open_tab("/")
  expect tab.has_text(css("#lore"), "through every layer")
  bind_first_quarto(tab)
  tab.set_printing(true)
  expect tab.has_text(css(".printout .folds"), "through every layer")
}

test "every word is printed on its own page, clear of the edges that are trimmed" {
  set_time_limit(120s)
  tab = open_tab("/")
  tab.set_reduced_motion(true)
  open_size(tab, "Sextodecimo")

  // The first sheet has every spell but the last, so this takes the second too.
  if each(false, true) { tab.click("Another sheet") }
  tab.click("Ink soaks through")
  bind_by_hints(tab)
  tab.set_printing(true)
  for side in ["front", "back"] {
    for at in 1..=16 {
      page = ".printout .{side} .impression:nth-of-type({at})"
      paper = tab.bounding_box(css("{page} .stock"))
      trim = paper.width / 20.0
      lines = tab.bounding_boxes(css("{page} text"))
      expect not lines.is_empty()
      for line in lines {
        expect paper.x + trim <= line.x and line.x + line.width <= paper.x + paper.width - trim
        expect paper.y + trim <= line.y and line.y + line.height <= paper.y + paper.height - trim
      }
    }
  }
}
