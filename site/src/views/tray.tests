import test_tabs { BrowserTab, css, open_tab, wait }
import ../player { open_work, square }
import ../rules/paper { Format }

with test_tabs

test "the keyboard is told what soaking does" {
  tab = open_tab("/")
  tab.focus("Erase")
  tab.press("tab")
  wait(1s)
  expect tab.is_focused("Ink soaks through")
  expect tab.texts(css("[role=tooltip]"))
    == ["Writing on a panel also fills in the other side of its leaf"]
}

test "Tab brings up every tooltip on the page" {
  set_time_limit(120s)
  tab = open_tab("/")
  for button in ["Write 4", "Turn", "Undo"] { tab.click(button) }
  tab.focus("How to play")
  var shown = Set<Text>()
  for _ in 0..40 {
    tab.press("tab")
    wait(400ms)
    for tip in tab.texts(css("[role=tooltip]")) { _ = shown.add(tip) }
  }

  unseen = shown.keys().map(tip => ":not([data-tip=\"{tip}\"])").join("")
  expect shown.has("Undo") and tab.count(css("[data-tip]{unseen}")) == 0
}

// This is a laptop's window at twice the zoom.
test "in a short window, the arrow keys don't go to a panel that's under the tray" {
  tab = open_work(:sextodecimo)
  tab.resize(740, 360)
  tab.focus(square("front A"))
  for _ in 0..2 { tab.press("down") }
  expect tab.is_focused(square("front I")) and is_cursor_clear(tab)
}

// The spellbook sticks to the top of a narrow window, and the tray to the bottom.
fn is_cursor_clear(tab: BrowserTab) -> Bool {
  [cursor, book, tray] = [".cursor", ".spellbook", ".tray"].map(it => tab.bounding_box(css(it)))
    else panic("there are three")
  max(book.y + book.height, 0.0) <= cursor.y and cursor.y + cursor.height <= tray.y
}

test "in any window, each panel that the arrow keys go to is in full view" {
  set_time_limit(120s)
  tab = open_work(each(Format.quarto, Format.sextodecimo))
  for (width, height) in [
    (360, 500), (360, 550), (560, 330), (570, 560), (600, 560), (740, 360), (950, 480), (950, 550),
    (1000, 400),
  ] {
    tab.resize(width, height)
    tab.focus(square("front A"))
    for key in ["down", "up"] {
      for _ in 0..4 {
        tab.press(key)
        cursor = tab.bounding_box(css(".cursor"))
        expect is_cursor_clear(tab) and cursor.y + cursor.height <= F64(height)
      }
    }
  }
}
