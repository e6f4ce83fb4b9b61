import random
import test_tabs { BrowserTab, css, open_blank_tab, open_tab, wait }
import ../player {
  bind_by_hints, bind_first_quarto, click_each, enter_number, open_filled, open_size, own_route,
  read_paper, save_key,
}
import ../rules/paper { Format }

with test_tabs

test "the bound book can be read from cover to cover" {
  tab = open_tab("/")
  bind_first_quarto(tab)
  expect tab.is_disabled("Previous page")
  var seen: List<Text> = [tab.texts(css(".book [aria-hidden=false] .folio")).join(" ")]
  for _ in 0..4 {
    tab.click("Next page")
    seen.push(tab.texts(css(".book [aria-hidden=false] .folio")).join(" "))
  }

  expect seen == ["1", "2 3", "4 5", "6 7", "8"] and tab.is_disabled("Next page")
  tab.click("Previous page")
  expect tab.texts(css("#opening")) == ["Pages 6 and 7"]
  expect tab.texts(css(".book .title"))
    == ["To Summon a Cat", "To Banish a Worry", "To Borrow the Moon"]
}

test "each bound book opens at its cover" {
  tab = open_tab("/")
  bind_first_quarto(tab)
  tab.click("Another sheet")
  bind_by_hints(tab)
  tab.click("Next page")
  enter_number(tab, "1")
  expect tab.texts(css("#opening")) == ["Front cover"]
}

test "no opening of the book makes the page scroll sideways" {
  set_time_limit(120s)
  tab = open_tab("/")
  tab.resize(each(360, 1280), 800)
  bind_first_quarto(tab)
  for _ in 0..4 {
    tab.click("Next page")
    wait(1s)
    expect not tab.overflows_horizontally(css("html"))
  }
}

type Pointer = mouse | finger

// Presses a place on the screen, whatever is there, and waits for the leaf to settle. `across` is
// in pages' widths from the middle of the book, and `down` in pages' heights from its top. So an
// open book lies from -1 to 1, and a shut one from -0.5 to 0.5.
fn press_at(tab: BrowserTab, pointer: Pointer, across: F64, down: F64 = 0.5) {
  (lectern, book) = (tab.bounding_box(css(".lectern")), tab.bounding_box(css(".book")))
  x = (lectern.width + across * book.width) / 2.0
  y = book.y - lectern.y + down * book.height
  match pointer {
    :mouse => {
      tab.point_at(css(".lectern"), x, y)
      tab.pointer_down()
      tab.pointer_up()
    }
    :finger => {
      tab.finger_down(css(".lectern"), x, y)
      tab.finger_up()
    }
  }

  wait(1s)
}

fn opening(tab: BrowserTab) -> Text { tab.texts(css("#opening")).join("") }

// The words under the book after a click at each of these places.
fn click_through(tab: BrowserTab, places: [F64]) -> List<Text> {
  places.map(across => {
    press_at(tab, :mouse, across)
    opening(tab)
  })
}

fn open_bound_quarto() -> BrowserTab {
  tab = open_tab("/")
  tab.resize(1280, 800)
  tab.click("Pencil")
  click_each(tab, [
    "Turn over",
    "Fold the top row down",
    "Fold the left column over",
    "Ink them in",
  ])
  wait(1s)
  tab
}

test "clicks on its pages leaf through the book and back, and clicks beside it do nothing" {
  set_time_limit(120s)
  tab = open_bound_quarto()
  expect click_through(tab, [0.0, 0.5, 0.5, 0.5])
    == ["Pages 2 and 3", "Pages 4 and 5", "Pages 6 and 7", "Back cover"]
  expect click_through(tab, [0.0, -0.5, -0.5, -0.5])
    == ["Pages 6 and 7", "Pages 4 and 5", "Pages 2 and 3", "Front cover"]
  expect click_through(tab, [-0.75, 0.75]) == ["Front cover", "Front cover"]
}

test "a right-hand page turns from its outer edge, and from near the stitches" {
  set_time_limit(120s)
  tab = open_bound_quarto()
  click_each(tab, ["Next page", "Next page"])
  expect opening(tab) == "Pages 4 and 5"
  expect tab.texts(css(".recto[aria-hidden=false] .title")) == ["To Banish a Worry"]
  expect click_through(tab, [0.97]) == ["Pages 6 and 7"]
  click_each(tab, ["Previous page"])
  expect opening(tab) == "Pages 4 and 5"
  expect click_through(tab, [0.03]) == ["Pages 6 and 7"]
}

test "the arrow keys turn a leaf each way while a button under the book has the focus" {
  set_time_limit(120s)
  tab = open_bound_quarto()
  tab.click("Next page")
  tab.press("right")
  expect opening(tab) == "Pages 4 and 5"
  tab.press("left")
  expect opening(tab) == "Pages 2 and 3"
}

test "a finger taps through the largest book on a phone, which never scrolls sideways" {
  set_time_limit(120s)
  tab = open_blank_tab()
  tab.add_touch_screen()
  tab.resize(390, 800)
  tab.visit("/")
  open_size(tab, "Sextodecimo")
  enter_number(tab, "3")
  tab.click("Pencil")
  click_each(tab, [
    "Fold the bottom row up", "Turn over", "Fold the left 2 columns over", "Fold the top row down",
    "Turn over", "Fold the top row down", "Fold the left column over", "Ink them in",
  ])
  wait(1s)
  var seen: List<Text> = []
  for tap in 0..16 {
    press_at(tab, :finger, if tap == 0 { 0.0 } else { 0.5 })
    seen.push(opening(tab))
    expect not tab.overflows_horizontally(css("html"))
  }

  expect [seen[7], seen[14], seen[15]] == ["Pages 16 and 17", "Pages 30 and 31", "Back cover"]
}

test "a book that's clicked open prints as it did shut, and comes back bound at its front cover" {
  set_time_limit(120s)
  tab = open_bound_quarto()
  tab.click("Print the booklet")
  at_cover = read_paper(tab)
  expect at_cover.words.contains("To Banish a Worry") and at_cover.words.contains("page 2 meets 3")
  expect click_through(tab, [0.0, 0.5, 0.5]).last() == "Pages 6 and 7"
  tab.click("Print the booklet")
  expect read_paper(tab) == at_cover
  tab.reload()
  expect tab.is_visible("Your book") and opening(tab) == "Front cover"
}

test "a press anywhere on any page turns that leaf alone, and changes no work or printing" {
  set_time_limit(120s)
  (format, width) = (each(Format.all), each(390, 1280))
  tab = open_filled(format)
  tab.resize(width, 800)
  tab.set_reduced_motion(true)
  click_each(tab, own_route(format))
  (work, paper) = (tab.stored(:local, save_key), read_paper(tab))
  expect work is not none
  last = format.page_count()
  var rng = random.new(u64(width + last))

  // The odd pages lead to the back cover, and the even ones lead back. Turning a leaf shows the
  // page behind the one that was pressed, and whichever faces that.
  pages = List.filled_by(last, at => at + 1)
  for page in pages.filter(it => it % 2 == 1) + pages.filter(it => it % 2 == 0).reversed() {
    left_edge = if page == 1 or page == last { -0.5 } else if page % 2 == 0 { -1.0 } else { 0.0 }
    (across, down) = (0.01 + 0.98 * rng.float(), 0.01 + 0.98 * rng.float())
    press_at(tab, Pointer.all[rng.below(2)], left_edge + across, down: down)
    showing = if page % 2 == 1 { [page + 1, page + 2] } else { [page - 2, page - 1] }
    expect tab.texts(css(".book [aria-hidden=false] .folio"))
      == showing.filter(it => 1 <= it <= last).map(it => "{it}")
    expect tab.stored(:local, save_key) == work

    // Printing is slow, so it's tried just with the book open, and shut on its back cover.
    if page == 3 or page == last - 1 { expect read_paper(tab) == paper }
  }
}
