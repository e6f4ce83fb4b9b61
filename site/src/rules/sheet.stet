// The sheet that the player writes on.
import ./book { Book, page_behind }
import ./paper { Format, Panel, Way }
import ./puzzle { Puzzle }

// It holds both what's printed and what the player has written.
pub type Sheet { pub readonly puzzle: Puzzle, pages: Map<Panel, Int>, ways: Map<Panel, Way> }
  // No page is ever on two panels, and there's none that the book hasn't got.
  claim every a, page in @pages {
    every b, other in @pages { a == b or page != other }
  }
  claim every _, page in @pages { 1 <= page <= @puzzle.format().page_count() }
  // Nothing is off the paper, and every page stands one way or the other, so it can be drawn.
  claim every panel, _ in @ways { @puzzle.format().has(panel.leaf) }
  claim every panel, _ in @pages { @ways.has(panel) }
  // Every printed number and hat is there. So a method that keeps the puzzle keeps its print.
  claim every panel: Panel {
    if @puzzle.printed_page(panel) is some(page) { @pages.get(panel) == page }
  }
  claim every panel: Panel {
    if @puzzle.printed_way(panel) is some(way) { @ways.get(panel) == way }
  }

pub fn Sheet.new(puzzle: Puzzle) -> Sheet {
  claim result.puzzle == puzzle
  claim every panel: Panel {
    result.page_on(panel) == puzzle.printed_page(panel)
      and result.way_of(panel) == puzzle.printed_way(panel)
  }

  var pages = Map<Panel, Int>(), ways = Map<Panel, Way>()
  panels = puzzle.format().panels()
  for at, panel in panels {
    invariant every it: Panel {
      pages.get(it) == if panels[..at].has(it) { puzzle.printed_page(it) } else { none }
    }

    invariant every it: Panel {
      ways.get(it) == if panels[..at].has(it) { puzzle.printed_way(it) } else { none }
    }

    if puzzle.printed_page(panel) is some(page) { pages[panel] = page }
    if puzzle.printed_way(panel) is some(way) { ways[panel] = way }
  }

  Sheet { puzzle, pages, ways }
}

pub fn Sheet.format(self) -> Format { @puzzle.format() }
pub fn Sheet.page_on(self, panel: Panel) -> Int? { @pages.get(panel) }
pub fn Sheet.way_of(self, panel: Panel) -> Way? { @ways.get(panel) }
pub fn Sheet.blank_count(self) -> Int { @format().page_count() - @pages.size }

pub fn Sheet.panel_of(self, page: Int) -> Panel? {
  claim every panel: Panel { (result == panel) == (@page_on(panel) == page) }

  @format().panels().first_where(panel => @page_on(panel) == page)
}

pub fn Sheet.is_printed(self, panel: Panel) -> Bool { @puzzle.printed_page(panel) is not none }

// Whether this is a page of the book that the player is free to place.
pub fn Sheet.is_loose(self, page: Int) -> Bool {
  claim result
    == (1 <= page <= @format().page_count()
      and every panel: Panel { @puzzle.printed_page(panel) != page })

  1 <= page <= @format().page_count()
    and not @pages.any((panel, other) => other == page and @is_printed(panel))
}

// Whether every panel has the page that this book needs there, and the right way up.
pub fn Sheet.shows(self, book: Book) -> Bool {
  claim result
    == (book.format == @format() and every panel: Panel {
      if book.format.has(panel.leaf) {
        @page_on(panel) == book.page_on(panel) and @way_of(panel) == book.way_of(panel.leaf)
      }
    })

  book.format == @format() and book.format.panels().all(panel => @agrees_with(book, panel))
}

pub fn Sheet.agrees_with(self, book: Book, panel: Panel) -> Bool {
  @page_on(panel) == book.page_on(panel) and @way_of(panel) == book.way_of(panel.leaf)
}

// Whether a panel's page or its hat is at odds with a book. What's still blank isn't.
pub fn Sheet.contradicts(self, book: Book, panel: Panel) -> Bool {
  claim if @way_of(panel) is none { not result }
  claim if @page_on(panel) is not none { result == not @agrees_with(book, panel) }
  claim if @page_on(panel) is none and @way_of(panel) is some(way) {
    result == (way != book.way_of(panel.leaf))
  }

  (@page_on(panel) is some(page) and page != book.page_on(panel))
    or (@way_of(panel) is some(way) and way != book.way_of(panel.leaf))
}

// Whether all that's on the sheet so far is as the answer has it.
pub spec fn Sheet.is_right_so_far(self) -> Bool {
  every panel: Panel {
    if @format().has(panel.leaf) { not @contradicts(@puzzle.answer, panel) }
  }
}

// Writes a page on a panel, and takes it off wherever it was. A panel with no hat is given one.
pub fn Sheet.write(edit self, panel: Panel, page: Int) -> ignorable Bool {
  spec is_free = (old @format()).has(panel.leaf) and not old @is_printed(panel)
  claim result == (is_free and old @is_loose(page))
  claim if result { @page_on(panel) == page } else { identical(self, old self) }
  claim if (old self).way_of(panel) is some(way) { @way_of(panel) == way }
  claim if result { moves_only(old self, self, panel, page) }
  claim @puzzle == old @puzzle

  if not @format().has(panel.leaf) or @is_printed(panel) or not @is_loose(page) { return false }
  if @way_of(panel) is none { @ways[panel] = @way_to_write(panel.leaf.row) }
  @pages.retain((_, other) => other != page)
  @pages[panel] = page
  true
}

pub fn Sheet.set_way(edit self, panel: Panel, way: Way) -> ignorable Bool {
  claim result == can_turn(old self, panel)
  claim if result { @way_of(panel) == way } else { identical(self, old self) }
  claim @page_on(panel) == old @page_on(panel) and changes_only(old self, self, panel)
  claim @puzzle == old @puzzle

  if not @format().has(panel.leaf) or @puzzle.printed_way(panel) is not none { return false }
  @ways[panel] = way
  true
}

// A panel with no hat counts as upright, so its first turn stands it on its head.
pub fn Sheet.turn(edit self, panel: Panel) -> ignorable Bool {
  spec way = if old @way_of(panel) == :upside_down { Way.upright } else { Way.upside_down }
  claim result == can_turn(old self, panel)
  claim if result { @way_of(panel) == way } else { identical(self, old self) }
  claim @page_on(panel) == old @page_on(panel) and changes_only(old self, self, panel)
  claim @puzzle == old @puzzle

  @set_way(panel, (@way_of(panel) else :upright).turned())
}

// Leaves a panel as it was printed.
pub fn Sheet.erase(edit self, panel: Panel) -> ignorable Bool {
  claim result == not old @is_printed(panel)
  claim if not result { identical(self, old self) }
  claim @page_on(panel) == @puzzle.printed_page(panel)
  claim @way_of(panel) == @puzzle.printed_way(panel)
  claim changes_only(old self, self, panel)
  claim @puzzle == old @puzzle

  if @is_printed(panel) { return false }
  _ = @pages.swap_remove(panel)
  if @puzzle.printed_way(panel) is none { _ = @ways.swap_remove(panel) }
  true
}

// Carries what's on a panel through to the other side of its leaf, as far as the print allows.
pub fn Sheet.soak_through(edit self, panel: Panel) {
  spec back = panel.behind()
  claim if (old self).page_on(panel) is some(page)
      and (old self).is_loose(page_behind(page))
      and not (old self).is_printed(back) {
    @page_on(back) == page_behind(page) and moves_only(old self, self, back, page_behind(page))
  } else {
    @page_on(back) == old @page_on(back) and changes_only(old self, self, back)
  }

  claim @way_of(back)
    == if can_turn(old self, back) and old @way_of(panel) is not none {
      old @way_of(panel)
    } else {
      old @way_of(back)
    }

  claim @puzzle == old @puzzle

  if @page_on(panel) is some(page) { @write(panel.behind(), page_behind(page)) }
  @soak_hat_through(panel)
}

pub fn Sheet.soak_hat_through(edit self, panel: Panel) {
  if @way_of(panel) is some(way) { @set_way(panel.behind(), way) }
}

spec fn can_turn(sheet: Sheet, panel: Panel) -> Bool {
  sheet.format().has(panel.leaf) and sheet.puzzle.printed_way(panel) is none
}

// Every other panel is just as it was.
pub spec fn changes_only(before: Sheet, after: Sheet, panel: Panel) -> Bool {
  every other: Panel {
    if other != panel {
      after.page_on(other) == before.page_on(other) and after.way_of(other) == before.way_of(other)
    }
  }
}

// Every other panel is just as it was, but that the one which had this page has lost it.
spec fn moves_only(before: Sheet, after: Sheet, panel: Panel, page: Int) -> Bool {
  every other: Panel {
    if other != panel {
      after.page_on(other)
          == (if before.page_on(other) == page { none } else { before.page_on(other) })
        and after.way_of(other) == before.way_of(other)
    }
  }
}

// A new page copies a hat in its own row, to save the player from turning each one. Unlike
// `way_by_hats`, this may be wrong: how a row with no hat stands is for the player to work out.
fn Sheet.way_to_write(self, row: Int) -> Way {
  in_row = @format().panels().filter(panel => panel.leaf.row == row)
  printed = in_row.filter_map(panel => @puzzle.printed_way(panel))
  (printed + in_row.filter_map(panel => @way_of(panel))).first() else :upright
}
