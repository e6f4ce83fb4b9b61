import test_tabs { BrowserTab, css, open_tab, wait }
import ./player {
  bind_first_quarto, drawn_on, enter_number, on_table, open_size, open_work, remark, square,
  write_on,
}

with test_tabs

// This sexto has its page 1 printed.
const sexto_with_a_one: u32 = 19

test "a number from the tray goes on the chosen panel, and moves if it's used again" {
  tab = open_tab("/")
  expect tab.texts(css("#to-go")) == ["7 pages to place"]
  write_on(tab, "front A", 4)
  expect drawn_on(tab, "front A") == "4"
  write_on(tab, "back D", 4)
  expect drawn_on(tab, "front A") == "" and drawn_on(tab, "back D") == "4v"
  expect tab.texts(css(".board .gloss")) == ["4"]
  expect tab.texts(css("#to-go")) == ["6 pages to place"]
  expect tab.texts(css(".number-tile.placed")) == ["4", "5"] and tab.is_disabled("Write 5")
}

test "a page can be turned and erased, and each step undone and redone" {
  tab = open_tab("/")
  expect tab.is_disabled("Undo")
  write_on(tab, "front A", 4)
  tab.click("Turn")
  expect drawn_on(tab, "front A") == "4v"
  tab.click("Erase")
  tab.click("Erase")
  expect drawn_on(tab, "front A") == ""
  tab.click("Undo")
  tab.press("ctrl+z")
  expect drawn_on(tab, "front A") == "4"
  tab.click("Redo")
  expect drawn_on(tab, "front A") == "4v"
}

// The bottom row of the sixth sexto has no printed hat, and belongs upside down.
test "a page in a row with no hat is written upright, and the next follows it once it's turned" {
  tab = open_work(:sexto, number: 6)
  write_on(tab, "front F", 4)
  expect drawn_on(tab, "front F") == "4" and tab.count(css(".slip")) == 1
  expect remark(tab)
    == "I feel dizzy. Each of my rows stands one way, and the next the other, so front F is the wrong way up. Turn it!"
  tab.click("Turn")
  write_on(tab, "front E", 9)
  expect drawn_on(tab, "front F") == "4v" and drawn_on(tab, "front E") == "9v"
  expect tab.count(css(".slip")) == 0
}

test "typing 12 doesn't take page 1 off its panel" {
  tab = open_tab("/")
  open_size(tab, "Sexto")
  write_on(tab, "back A", 1)
  tab.click(square("front A"))
  tab.press("1")
  expect tab.texts(css(".typing")) == ["1_"]
  tab.press("2")
  wait(2s)
  expect drawn_on(tab, "back A") == "1" and drawn_on(tab, "front A") == "12"
}

test "each large sheet's highest numbers can be typed" {
  tab = open_tab("/")
  (title, tens, units) =
    each(("Octavo", "1", "6"), ("Duodecimo", "2", "3"), ("Sextodecimo", "3", "2"))
  open_size(tab, title)
  tab.click(square("front A"))
  tab.press(tens)
  tab.press(units)
  expect drawn_on(tab, "front A").starts_with("{tens}{units}")
}

test "on a sheet of 16 pages, typing 17 is refused, and typing 27 writes a 2 and then a 7" {
  tab = open_work(:octavo, number: 3)
  write_on(tab, "front A", 2)
  write_on(tab, "back E", 7)
  tab.click(square("front B"))
  for key in ["1", "7"] { tab.press(key) }
  expect remark(tab) == "I have no page 17. Mine go from 1 to 16."
  expect pages_on(tab, ["front A", "front B", "back E"]) == ["2", "", "7"]
  for key in ["2", "7"] { tab.press(key) }
  expect pages_on(tab, ["front A", "front B", "back E"]) == ["", "7", ""]
  for _ in 0..2 { tab.click("Undo") }
  expect pages_on(tab, ["front A", "front B", "back E"]) == ["2", "", "7"]
}

fn pages_on(tab: BrowserTab, names: [Str]) -> List<Text> {
  names.map(name => tab.texts(square(name, part: ".page")).join(""))
}

test "a lone first digit is written where it was typed, whatever comes next" {
  tab = open_tab("/")
  open_size(tab, "Sexto")
  tab.click(square("front A"))
  tab.press("1")
  match each("wait", "enter", "move", "click", "leave") {
    "wait" => wait(1100ms)
    "enter" => tab.press("enter")
    "move" => tab.press("down")
    "click" => tab.click(square("back F"))
    else => {
      open_size(tab, "Octavo")
      wait(2s)
      expect not tab.texts(css(".board .numeral:not(.printed) .page")).has("1")
      open_size(tab, "Sexto")
    }
  }

  expect drawn_on(tab, "front A") == "1" and tab.count(css(".typing")) == 0
}

test "backspace takes back a first digit, and leaves the page that was there" {
  tab = open_tab("/")
  open_size(tab, "Sexto")
  write_on(tab, "front A", 2)
  tab.press("1")
  tab.press("backspace")
  wait(2s)
  expect drawn_on(tab, "front A") == "2"
}

test "ink that soaks through fills the other side, as one step" {
  tab = open_tab("/")
  tab.click("Ink soaks through")
  write_on(tab, "front D", 8)
  expect drawn_on(tab, "back D") == "7v"
  tab.click("Undo")
  expect drawn_on(tab, "front D") == "" and drawn_on(tab, "back D") == ""
}

test "erasing soaks through too, but turning a blank panel erases nothing" {
  tab = open_tab("/")
  write_on(tab, "back A", 3)
  tab.click("Ink soaks through")
  tab.click(square("front A"))
  tab.click("Turn")
  expect drawn_on(tab, "back A") == "3v"
  tab.click("Erase")
  expect drawn_on(tab, "back A") == ""
}

test "a turn that soaks through turns the leaf, and moves no page" {
  tab = open_tab("/")
  write_on(tab, "front C", 1)
  write_on(tab, "back A", 3)
  write_on(tab, "front A", 2)
  tab.click("Ink soaks through")
  tab.click("Turn")
  expect ["front A", "back A", "front C"].map(name => drawn_on(tab, name)) == ["2v", "3v", "1v"]
}

test "a first digit isn't written on the sheet that another tab opens" {
  (tab, second) = (open_tab("/"), open_tab("/"))
  bind_first_quarto(tab)
  open_size(tab, "Sexto")
  tab.click(square("front A"))
  tab.press("1")
  open_size(second, "Quarto")
  wait(2s)
  expect remark(tab).starts_with("I’m me again!")
}

test "a first digit that one sheet refuses isn't blamed on the next" {
  tab = open_work(:sexto, number: sexto_with_a_one)
  tab.press("1")
  open_size(tab, "Quarto")
  expect remark(tab).starts_with("Oh dear.")
}

test "however the sheet is replaced, nothing that was typed at the old one reaches the new one" {
  set_time_limit(120s)
  tab = open_work(:sexto, number: each(1, sexto_with_a_one))
  second = open_tab("/")
  write_on(second, "front A", 2)
  tab.press(each("1", "0"))
  acting = if each(true, false) { tab } else { second }
  match each("size", "another", "number", "over") {
    "size" => open_size(acting, "Octavo")
    "another" => acting.click("Another sheet")
    "number" => enter_number(acting, "7")
    else => acting.click("Start over")
  }

  expect tab.count(css(".typing")) == 0
  wait(2s)
  expect tab.count(css(".board .numeral:not(.printed)")) == 0
  expect remark(tab) == remark(open_tab("/"))
}

test "a first digit is saved if the page is reloaded while it waits" {
  tab = open_tab("/")
  open_size(tab, "Sexto")
  tab.press("1")
  tab.reload()
  expect drawn_on(tab, "front A") == "1"
}

test "whatever was last pressed, and however the page goes, it's there as if the player had waited" {
  set_time_limit(120s)
  keys = each("1", "2", "1 2", "4 t", "2 backspace", "1 backspace", "f")
  is_closed = each(true, false)
  expect left_after(keys, 0s, is_closed) == left_after(keys, 2s, is_closed)
}

// What someone finds who presses these keys at a new sexto, pauses, leaves and comes back.
fn left_after(keys: Str, pause: Duration, is_closed: Bool) -> (Text, List<Text>) {
  tab = open_work(:sexto)
  for key in keys.words() { tab.press(key) }
  wait(pause)
  if is_closed { tab.close() } else { tab.reload() }
  back = open_tab("/")
  (drawn_on(back, "front A"), on_table(back))
}
