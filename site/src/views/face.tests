import test_tabs { BrowserTab }
import ../player { open_work, square }
import ../rules/book { Book }
import ../rules/foldings { all_books }
import ../rules/paper { Format }
import ../rules/puzzle { deal }

with test_tabs

// What's drawn on a panel. A seal is known by its color and its picture, as a player knows it.
data Sight { panel: Panel, page: Int?, way: Way?, seal: (Text, Text)? }

fn look_at(tab: BrowserTab, format: Format, panel: Panel) -> Sight {
  name = format.name_of(panel)
  number = tab.texts(square(name, part: ".page")).first()
  Sight {
    panel,
    page: number.map(text => text.to_int() else panic("not a page")),
    way: way_drawn(tab, name),
    seal: seal_drawn(tab, name),
  }
}

// A hat is at the head of its page, so an upside-down one is in the lower half of its panel.
fn way_drawn(tab: BrowserTab, name: Str) -> Way? {
  if not tab.is_visible(square(name, part: ".hat")) { return none }
  paper = tab.bounding_box(square(name, part: ".paper"))
  hat = tab.bounding_box(square(name, part: ".hat"))
  if hat.y < paper.y + paper.height / 2.0 { :upright } else { :upside_down }
}

fn seal_drawn(tab: BrowserTab, name: Str) -> (Text, Text)? {
  if not tab.is_visible(square(name, part: ".wax")) { return none }
  color =
    tab.attribute(square(name, part: ".wax > circle"), "fill") else panic("a seal has a color")
  picture =
    tab.attribute(square(name, part: ".wax path:first-of-type"), "d") else panic("and a picture")
  (color, picture)
}

fn could_be(book: Book, sights: [Sight]) -> Bool {
  sights.all(it => {
    page = book.page_on(it.panel)
    facing = if page % 2 == 0 { page + 1 } else { page - 1 }
    (it.page is none or it.page == page)
      and (it.way is none or it.way == book.way_of(it.panel.leaf))
      and (it.seal is none
        or sights.any(other => other.seal == it.seal and book.page_on(other.panel) == facing))
  })
}

test "a new sheet draws all of its clues, and what's drawn allows just one book" {
  set_time_limit(120s)
  (format, number) = (each(Format.all), each(u32(1), 2))
  puzzle = deal(format, number)
  tab = open_work(format, number: number)
  sights = format.panels().map(panel => look_at(tab, format, panel))
  expect all_books(format).filter(book => could_be(book, sights)) == [puzzle.answer]
  for it in sights {
    expect it.page == puzzle.printed_page(it.panel) and it.way == puzzle.printed_way(it.panel)
  }

  seals = sights.filter_map(it => it.seal)
  expect seals.size == 2 * puzzle.clues.count(clue => clue is :facing(_, _))
  for (color, picture) in seals {
    expect seals.count(other => other.0 == color or other.1 == picture) == 2
  }
}
