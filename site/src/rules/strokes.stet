// What one press of the player's pen does to the sheet, including any ink that soaks through.
import ./book { page_behind }
import ./paper { Panel }
import ./sheet { Sheet }

pub type Stroke = write(page: Int) | turn | erase

// Returns false if the print forbids the stroke, or there's no such page.
pub fn make_stroke(edit sheet: Sheet, stroke: Stroke, panel: Panel, soaks_through: Bool) -> Bool {
  require sheet.format().has(panel.leaf)

  spec before = old sheet
  spec back = panel.behind()
  claim result == match stroke {
    :write(page) => not before.is_printed(panel) and before.is_loose(page)
    :turn => before.puzzle.printed_way(panel) is none
    :erase => not before.is_printed(panel)
  }

  claim if result { sheet.puzzle == before.puzzle } else { identical(sheet, before) }

  // Writing keeps the hat that's there, and a turn moves no page.
  claim if stroke is :write(_) and before.way_of(panel) is some(way) { sheet.way_of(panel) == way }
  claim if stroke == :turn {
    every other: Panel { sheet.page_on(other) == before.page_on(other) }
  }

  // Where the ink doesn't reach, nothing changes, but that a page which is written leaves its
  // place.
  claim every other: Panel {
    if other != panel and not (soaks_through and other == back) {
      sheet.way_of(other) == before.way_of(other)
        and (sheet.page_on(other) == before.page_on(other)
          or (stroke is :write(_)
            and sheet.page_on(other) is none
            and before.page_on(other) is some(moved)
            and (sheet.page_on(panel) == moved
              or (soaks_through and sheet.page_on(back) == moved))))
    }
  }

  claim if result {
    match stroke {
      :write(page) => sheet.page_on(panel) == page
      :turn => (sheet.way_of(panel) == :upright) == (before.way_of(panel) == :upside_down)
        and sheet.way_of(panel) is not none
      :erase => is_as_printed(sheet, panel)
    }
  }

  // The other side of the leaf follows, as far as the print allows.
  claim if result and soaks_through and not before.is_printed(back) {
    match stroke {
      :write(page) if before.is_loose(page_behind(page)) => sheet.page_on(back) == page_behind(page)
      :write(page) => sheet.page_on(back) == before.page_on(back) or before.page_on(back) == page
      :turn => true
      :erase => is_as_printed(sheet, back)
    }
  }

  claim if result
      and soaks_through
      and stroke != :erase
      and before.puzzle.printed_way(back) is none {
    sheet.way_of(back) == sheet.way_of(panel)
  }

  is_made = match stroke {
    :write(page) => sheet.write(panel, page)
    :turn => sheet.turn(panel)
    :erase => sheet.erase(panel)
  }

  if is_made and soaks_through {
    match stroke {
      :write(_) => sheet.soak_through(panel)
      :turn => sheet.soak_hat_through(panel)
      :erase => sheet.erase(panel.behind())
    }
  }

  is_made
}

spec fn is_as_printed(sheet: Sheet, panel: Panel) -> Bool {
  sheet.page_on(panel) == sheet.puzzle.printed_page(panel)
    and sheet.way_of(panel) == sheet.puzzle.printed_way(panel)
}
