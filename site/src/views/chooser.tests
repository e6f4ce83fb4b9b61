import json
import test_tabs { BrowserTab, css, open_tab, role, wait }
import ../player {
  bind_first_quarto, click_each, drawn_on, enter_number, listed, number_field, on_table,
  open_listed, open_save, open_size, open_with_own_storage, remark, save_key, sheet_name, square,
  write_on,
}
import ../rules/paper { Format }
import ../rules/sheet_id { SheetId }
import ../rules/shelf { Shelf, Work }

with test_tabs

const which_numbers = "I have no such sheet. Mine are numbered from 1 to 999999."

test "a number opens that sheet of this size, and isn't written on it" {
  tab = open_tab("/")
  open_size(tab, "Sextodecimo")
  enter_number(tab, "3")
  wait(2s)
  expect sheet_name(tab) == "Sextodecimo no. 3" and tab.value(number_field) == ""
  expect tab.name_of(square("front O")).starts_with("front O: page 31, printed")
  expect tab.name_of(square("back D")).starts_with("back D: page 14, printed")
  expect tab.count(css(".board .numeral:not(.printed)")) == 0
  expect listed(tab) == []
  for entered in ["0", "2.5", "1000000", ""] {
    enter_number(tab, entered)
    expect sheet_name(tab) == "Sextodecimo no. 3" and remark(tab) == which_numbers
  }

  tab.type(number_field, "999999")
  tab.click("Open")
  expect sheet_name(tab) == "Sextodecimo no. 999999" and remark(tab) != which_numbers
  tab.click("Another sheet")
  expect sheet_name(tab) == "Sextodecimo no. 1"
}

test "once a number has opened a sheet, the keys reach that sheet" {
  tab = open_tab("/")
  tab.set_reduced_motion(true)  // This runs the test in Chromium, for its handling of the focus.
  tab.type(number_field, "2")
  if each(true, false) { tab.press("enter") } else { tab.click("Open") }
  tab.press("h")
  expect sheet_name(tab) == "Quarto no. 2" and tab.is_visible("Show me")
  expect remark(tab).contains(" meets page ") and tab.value(number_field) == ""
  for key in ["right", "5"] { tab.press(key) }
  expect tab.texts(css(".square:focus .page")) == ["5"] and tab.value(number_field) == ""
}

test "the keys reach a bound book that's opened by its number, and stay in a field that's refused" {
  tab = open_tab("/")
  tab.set_reduced_motion(true)
  bind_first_quarto(tab)
  tab.click("Another sheet")
  enter_number(tab, "0")
  expect tab.is_focused(number_field)
  enter_number(tab, "1")
  tab.press("u")
  expect tab.is_visible("Folding table") and tab.value(number_field) == ""
}

test "keys that are pressed in the field do nothing to the sheet or the table" {
  tab = open_tab("/")
  write_on(tab, "front A", 4)
  write_on(tab, "front D", 8)
  click_each(tab, ["Fold the top row down", "Fold the left column over", "Undo"])
  (before, said) = (on_table(tab), remark(tab))
  for key in [
    "3", "t", "space", "backspace", "delete", "f", "u", "h", "left", "ctrl+z", "ctrl+shift+z",
  ] {
    tab.press_in(number_field, key)
    wait(1100ms)
    expect drawn_on(tab, "front D") == "8v" and on_table(tab) == before and remark(tab) == said
  }
}

test "a number that's refused leaves the chosen panel, and no Show me without its hint" {
  tab = open_tab("/")
  tab.click(square("back B"))
  tab.click("Hint")
  enter_number(tab, "two")
  expect remark(tab) == which_numbers and not tab.is_visible("Show me")
  tab.click("Write 6")
  expect drawn_on(tab, "back B") == "6"
}

test "a bound book also says which numbers there are, and stays bound" {
  tab = open_tab("/")
  bind_first_quarto(tab)
  enter_number(tab, "0")
  expect remark(tab) == which_numbers and tab.is_visible("Print the booklet")
  enter_number(tab, "1")
  expect remark(tab).starts_with("I’m me again!")
}

test "a first digit is written on the sheet where it was typed, and not on the one that's opened" {
  tab = open_tab("/")
  open_size(tab, "Sexto")
  tab.press("1")
  enter_number(tab, "2")
  wait(2s)
  expect tab.count(css(".board .numeral:not(.printed)")) == 0
  enter_number(tab, "1")
  expect drawn_on(tab, "front A") == "1"
}

test "a sheet is listed while anything is written or turned on it, or it isn't flat and face up" {
  tab = open_tab("/")
  (doing, undoing) = each(
    ("Write 4", "Erase"),
    ("Turn", "Erase"),
    ("Turn over", "Turn over"),
    ("Fold the top row down", "Lay flat"),
  )

  click_each(tab, ["Another sheet", "Hint", "Ink soaks through"])
  expect listed(tab) == []
  enter_number(tab, "1")
  click_each(tab, [doing])
  expect listed(tab) == ["1 begun"]
  click_each(tab, [undoing])
  expect listed(tab) == []
}

test "the list has this size's sheets in order of number, and marks just the bound one as bound" {
  tab = open_tab("/")
  for number in ["10", "9", "100"] {
    enter_number(tab, number)
    tab.click("Turn over")
  }

  enter_number(tab, "1")
  bind_first_quarto(tab)
  open_size(tab, "Sexto")
  expect listed(tab) == []
  enter_number(tab, "5")
  tab.click("Turn over")
  open_size(tab, "Quarto")
  expect listed(tab) == ["1 bound", "9 begun", "10 begun", "100 begun"]

  // It's now full and shut, but isn't the book.
  click_each(tab, ["Unfold", "Turn over", "Fold the left column over"])
  expect listed(tab)[0] == "1 begun"
}

// A hundred sheets that have been turned over, with the first of them open.
fn open_hundred(format: Format) -> BrowserTab {
  var shelf = Shelf {}
  for number in reverse u32(1)..=100 {
    shelf.save_step(SheetId { format, number }, Work {}, Work { moves: [:turn_over] })
  }

  open_save(save_key, json.encode(shelf))
}

test "the keys open a listed sheet, and a number that's typed in the list isn't written" {
  tab = open_hundred(:quarto)
  write_on(tab, "front A", 4)
  if each(true, false) { tab.press_in("Your sheets", "enter") } else { tab.click("Your sheets") }

  for key in ["x", "backspace", "7", "3", "backspace", "delete", "down", "enter"] {
    if key == "7" { wait(2s) }
    tab.press(key)
  }

  expect sheet_name(tab) == "Quarto no. 74" and tab.is_focused("Your sheets")
  enter_number(tab, "1")
  expect tab.texts(css(".board .page")) == ["4", "5"]
}

test "the sheet's own keys work again once one is picked, even if that empties the list" {
  tab = open_tab("/")
  tab.set_reduced_motion(true)  // This runs the test in Chromium, for its handling of the focus.
  write_on(tab, "front A", 4)
  tab.click("Another sheet")
  open_listed(tab, "1 begun")
  tab.press("ctrl+z")
  expect drawn_on(tab, "front A") == "" and tab.is_disabled("Your sheets")
  wait(100ms)
  tab.press("ctrl+shift+z")
  expect drawn_on(tab, "front A") == "4"
}

test "a hundred listed sheets take no room from the puzzle, and the last is in reach" {
  set_time_limit(120s)
  (width, height) = each((360, 740), (740, 360), (1280, 800))
  (tab, empty) = (open_hundred(:sextodecimo), open_with_own_storage())
  open_size(empty, "Sextodecimo")
  for it in [tab, empty] { it.resize(width, height) }
  expect tab.bounding_box(css(".board")) == empty.bounding_box(css(".board"))
  tab.click("Your sheets")
  list = tab.bounding_box(role(:menu))
  expect list.x >= 0.0 and list.x + list.width <= F64(width)
  expect list.y >= 0.0 and list.y + list.height <= F64(height)
  tab.tap(css("[role=menuitemradio]", text: "100 begun"))
  expect sheet_name(tab) == "Sextodecimo no. 100"
  enter_number(tab, "999999")
  expect not tab.overflows_horizontally(css("html"))
}

test "neither the field nor the list is printed, even while it's open" {
  tab = open_hundred(:quarto)
  tab.click("Your sheets")
  parts = [number_field, "Your sheets", role(:menu)]
  expect parts.all(it => tab.is_visible(it))
  tab.set_printing(true)
  expect not parts.any(it => tab.is_visible(it))
}

type Visit =
  | write
  | turn
  | turn_over
  | undo
  | redo
  | start_over
  | first
  | second
  | last
  | another
  | quarto
  | sexto
  | reload

type Visits = List<(Visit, Bool)> where it.size <= 10

// What each sheet looked like when it was first opened, and when it was last left.
type Looks = Map<(Text, Int), (Text, Text)>

// Each visit is made in one of two tabs, which share what's saved.
test "each sheet is found as it was left, and is listed if that isn't how it began" (
  visits: Visits,
) {
  set_time_limit(120s)
  tabs = [open_tab("/"), open_tab("/")]
  var size = "Quarto", numbers = Map<Text, Int>(), looks = Looks()
  looks[(size, 1)] = (look_of(tabs[0]), look_of(tabs[0]))
  for (visit, is_second) in visits {
    tab = tabs[Int(is_second)]
    match visit {
      :write => tab.press("4")
      :turn => tab.press("t")
      :turn_over => click_each(tab, ["Turn over"])
      :undo => tab.press("ctrl+z")
      :redo => tab.press("ctrl+shift+z")
      :start_over => tab.click("Start over")
      :first | :second | :last => {
        numbers[size] = if visit == :first { 1 } else if visit == :second { 2 } else { 999_999 }
        enter_number(tab, "{numbers.get(size) else 1}")
      }
      :another => {
        var next = (numbers.get(size) else 1) % 999_999 + 1
        while worked_on(looks, size).has(next) { next = next % 999_999 + 1 }
        numbers[size] = next
        tab.click("Another sheet")
      }
      :quarto | :sexto => {
        size = if visit == :quarto { "Quarto" } else { "Sexto" }
        open_size(tab, size)
      }
      :reload => tab.reload()
    }

    wait(700ms)
    (number, look) = (numbers.get(size) else 1, look_of(tab))
    edit known = looks.get_or_insert((size, number), (look, look))
    if visit is :write | :turn | :turn_over | :undo | :redo | :start_over { known.1 = look }
    expect sheet_name(tab) == "{size} no. {number}" and look == known.1
    expect listed(tab) == worked_on(looks, size).map(it => "{it} begun")
  }
}

fn look_of(tab: BrowserTab) -> Text {
  hats = [tab.count(css(".board .ink")), tab.count(css(".board .upside-down"))]
  "{tab.texts(css(".square")).join("|")} {hats[0]} {hats[1]} {on_table(tab).join("")}"
}

fn worked_on(looks: Looks, size: Str) -> List<Int> {
  var numbers = List<Int>()
  for sheet, (began, left) in looks {
    if sheet.0 == size and left != began { numbers.push(sheet.1) }
  }

  numbers.sorted()
}
