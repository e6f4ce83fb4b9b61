import test_tabs { BrowserTab, css, open_blank_tab, open_tab, wait }
import ../player { enter_number, fold, open_size }

with test_tabs

type Pointer = mouse | finger

// Presses a place on the screen, whatever is there, and waits for the leaf to settle. `across` is
// in pages' widths from the middle of the book, and `down` in pages' heights from its top. So an
// open book lies from -1 to 1, and a shut one from -0.5 to 0.5.
fn press_at(tab: BrowserTab, pointer: Pointer, across: F64, down: F64 = 0.5) {
  (lectern, book) = (tab.bounding_box(css(".lectern")), tab.bounding_box(css(".book")))
  x = (lectern.width + across * book.width) / 2.0
  y = book.y - lectern.y + down * book.height
  match pointer {
    :mouse => {
      tab.point_at(css(".lectern"), x, y)
      tab.pointer_down()
      tab.pointer_up()
    }
    :finger => {
      tab.finger_down(css(".lectern"), x, y)
      tab.finger_up()
    }
  }

  wait(1s)
}

fn opening(tab: BrowserTab) -> Text { tab.texts(css("#opening")).join("") }

// The words under the book after a click at each of these places.
fn click_through(tab: BrowserTab, places: [F64]) -> List<Text> {
  places.map(across => {
    press_at(tab, :mouse, across)
    opening(tab)
  })
}

fn open_bound_quarto() -> BrowserTab {
  tab = open_tab("/")
  tab.resize(1280, 800)
  tab.click("Pencil")
  fold(tab, ["Turn over", "Fold the top row down", "Fold the left column over", "Ink them in"])
  wait(1s)
  tab
}

test "clicks on its pages leaf through the book and back, and clicks beside it do nothing" {
  set_time_limit(120s)
  tab = open_bound_quarto()
  expect click_through(tab, [0.0, 0.5, 0.5, 0.5])
    == ["Pages 2 and 3", "Pages 4 and 5", "Pages 6 and 7", "Back cover"]
  expect click_through(tab, [0.0, -0.5, -0.5, -0.5])
    == ["Pages 6 and 7", "Pages 4 and 5", "Pages 2 and 3", "Front cover"]
  expect click_through(tab, [-0.75, 0.75]) == ["Front cover", "Front cover"]
}

test "a right-hand page turns from its outer edge, and from near the stitches" {
  set_time_limit(120s)
  tab = open_bound_quarto()
  fold(tab, ["Next page", "Next page"])
  expect opening(tab) == "Pages 4 and 5"
  expect tab.texts(css(".recto[aria-hidden=false] .title")) == ["To Banish a Worry"]
  expect click_through(tab, [0.97]) == ["Pages 6 and 7"]
  fold(tab, ["Previous page"])
  expect opening(tab) == "Pages 4 and 5"
  expect click_through(tab, [0.03]) == ["Pages 6 and 7"]
}

test "a finger taps through the largest book on a phone, which never scrolls sideways" {
  set_time_limit(120s)
  tab = open_blank_tab()
  tab.add_touch_screen()
  tab.resize(390, 800)
  tab.visit("/")
  open_size(tab, "Sextodecimo")
  enter_number(tab, "3")
  tab.click("Pencil")
  fold(tab, [
    "Fold the bottom row up", "Turn over", "Fold the left 2 columns over", "Fold the top row down",
    "Turn over", "Fold the top row down", "Fold the left column over", "Ink them in",
  ])
  wait(1s)
  var seen: List<Text> = []
  for tap in 0..16 {
    press_at(tab, :finger, if tap == 0 { 0.0 } else { 0.5 })
    seen.push(opening(tab))
    expect not tab.overflows_horizontally(css("html"))
  }

  expect [seen[7], seen[14], seen[15]] == ["Pages 16 and 17", "Pages 30 and 31", "Back cover"]
}

test "a book that's clicked open prints as it did shut, and comes back bound at its front cover" {
  set_time_limit(120s)
  tab = open_bound_quarto()
  at_cover = print_booklet(tab)
  expect click_through(tab, [0.0, 0.5, 0.5]).last() == "Pages 6 and 7"
  expect print_booklet(tab) == at_cover
  tab.reload()
  expect tab.is_visible("Your book") and opening(tab) == "Front cover"
}

fn print_booklet(tab: BrowserTab) -> Text {
  tab.click("Print the booklet")
  tab.set_printing(true)
  expect tab.texts(css(".printout .folio")) == ["4", "5", "1", "8", "6", "3", "7", "2"]
  paper = tab.screen()
  tab.set_printing(false)
  wait(1s)
  paper
}
