import ./book { flaw_in }
import ./packet { folded }
import ./paper { Leaf }
import ./paper_model { Layout, Model, flat_model, layout_of }

// Tries every crease in every order, both toward the folder and away.
fn collect_layouts(model: Model, edit layouts: Set<Layout>) {
  for layout in model.layouts() { _ = layouts.add(layout) }
  for is_upright in [true, false] {
    (low, high) = model.extent(is_upright)
    for line in low + 2..high by 2 {
      for toward in [1, -1] {
        collect_layouts(model.creased(is_upright, line, -1, toward), edit layouts)
      }
    }
  }
}

test "the search finds just the books that real paper can make" {
  set_time_limit(120s)
  format = each(Format.all)
  var layouts = Set<Layout>()
  collect_layouts(flat_model(format), edit layouts)
  expect all_books(format).map(layout_of).sorted() == layouts.keys().sorted()
}

// Returns whether any book at all can be made from here.
fn check_search_from(packet: Packet, model: Model) -> Bool {
  if model.folds().is_empty() { return not model.layouts().is_empty() }
  turned = packet.after(:turn_over)
  on_top = useful_folds(packet, model)
  underneath = useful_folds(turned, model.after(:turn_over))
  expect tries(packet, on_top, underneath) and tries(turned, underneath, on_top)
  not (on_top + underneath).is_empty()
}

fn useful_folds(packet: Packet, model: Model) -> List<Move> {
  model.folds().filter(fold => check_search_from(packet.after(fold), model.after(fold)))
}

fn tries(packet: Packet, on_top: [Move], underneath: [Move]) -> Bool {
  nexts = next_packets(packet)
  on_top.all(fold => nexts.has(packet.after(fold)))
    and underneath.all(fold => nexts.has(packet.after(:turn_over).after(fold)))
}

// Hints search from the player's own folds, so it isn't enough to find each book by some route.
test "from any packet, the search skips only folds that can't lead to any book" {
  set_time_limit(120s)
  format = each(Format.all)
  expect check_search_from(Packet(format), flat_model(format))
}

// The outer and inner formes of a common octavo, as printers' manuals give them.
test "the printers' own octavo is among them" {
  format = Format.octavo
  pages = all_books(format).map(book => format.panels().map(panel => book.page_on(panel)))
  expect pages.has([5, 12, 9, 8, 4, 13, 16, 1, 7, 10, 11, 6, 2, 15, 14, 3])
}

test "rolling the sheet up makes a book too, though a stitched crease is folded early" {
  moves: List<Move> = [:fold(:top, 1), :fold(:right, 1), :fold(:right, 1), :fold(:left, 1)]
  books = books_from(folded(:octavo, moves))
  expect books.size == 2 and books.all(book => all_books(:octavo).has(book))
}

test "a packet that isn't a book says why" {
  expect flaw_in(folded(:quarto, [:fold(:top, 1)])) == :still_open
  expect flaw_in(folded(:quarto, [:fold(:left, 1), :fold(:top, 1)])) == :spine_at_head
  expect flaw_in(folded(:octavo, [
    :fold(:top, 1), :fold(:left, 1), :fold(:right, 1), :fold(:left, 1),
  ])) == :loose_leaves
  expect flaw_in(folded(:quarto, [:fold(:top, 1), :fold(:left, 1)])) is none
}

// The page tells its players these two, and marks a sheet that breaks them.
test "stitched pages have one total, and the rows stand opposite ways in turn" {
  format = each(Format.all)
  for book in all_books(format) {
    for panel in format.panels() {
      expect book.page_on(panel) + book.page_on(panel.stitched_to()) == format.page_count() + 1
      is_like_first = book.way_of(panel.leaf) == book.way_of(Leaf { column: 0, row: 0 })
      expect is_like_first == (panel.leaf.row % 2 == 0)
    }
  }
}
