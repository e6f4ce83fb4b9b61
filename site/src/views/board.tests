// The pencil, as a player meets it.
import test_tabs { BrowserTab, css, open_tab }
import ../player { drawn_on, fold, listed, open_size, remark, square, write_on }
import ../rules/paper { Format }

with test_tabs

// The first sexto has an 11 on front B, and seals on back D and back F.
fn pencil_first_sexto() -> BrowserTab {
  tab = open_tab("/")
  open_size(tab, "Sexto")
  tab.click("Pencil")
  tab
}

// What's drawn in pencil on a sexto, with "v" after a page that's upside down.
fn pencilled(tab: BrowserTab) -> List<Text> {
  Format.sexto.panels().filter_map(panel => {
    name = Format.sexto.name_of(panel)
    mark = "#panel-{name.replace(" ", "-")} .pencil"
    page = try tab.texts(css("{mark} text")).first()
    is_turned = tab.attribute(css(mark), "transform") == "rotate(180 45 60)"
    "{name} {page}{if is_turned { "v" } else { "" }}"
  })
}

const first_three: List<Text> = ["front A 2", "back B 12", "back A 1"]

const all_eleven: List<Text> = [
  "front A 2", "front C 3v", "front D 10v", "front E 6", "front F 7", "back B 12", "back A 1",
  "back D 9v", "back C 4v", "back F 8", "back E 5",
]

test "Pencil is off at first, and is remembered either way" {
  tab = open_tab("/")
  open_size(tab, "Sexto")
  expect not tab.is_checked("Pencil") and pencilled(tab) == []
  tab.press("p")
  tab.reload()
  expect tab.is_checked("Pencil") and pencilled(tab) == first_three
  tab.click("Pencil")
  tab.reload()
  expect not tab.is_checked("Pencil") and pencilled(tab) == []
}

test "the pencil follows a fold and an unfolding, on the sheet and on the table" {
  tab = pencil_first_sexto()
  expect tab.texts(css(".still .pencil text")) == ["2"]
  fold(tab, ["Fold the top row down"])
  expect pencilled(tab) == all_eleven
  expect tab.texts(css(".still > .tile .pencil text")) == ["1", "12", "6", "7"]
  expect tab.texts(css(".board .pencil-gloss")) == ["3", "10", "9", "4"]
  expect tab.name_of(square("back D")) == "back D: pencilled 9, upside down, moon seal"
  fold(tab, ["Unfold"])
  expect pencilled(tab) == first_three
}

test "pencil places no page, lists no sheet, changes no tick and isn't printed" {
  tab = pencil_first_sexto()
  tab.reload()
  expect tab.texts(css("#to-go")) == ["11 pages to place"] and listed(tab) == []
  expect tab.texts(css(".number-tile.placed")) == ["11"] and tab.is_disabled("Undo")
  fold(tab, ["Fold the top row down"])
  tab.hover("Unfold")
  expect tab.texts(css(".meetings li")) == ["front A · front C", "11 · front D"]
  tab.set_printing(true)
  expect tab.texts(css(".printout text:not(.letter)")) == ["11"]
  expect tab.count(css(".printout .pencil")) == 0
}

test "a pencilled panel is written on like a blank one, and nothing is pencilled while one is red" {
  tab = pencil_first_sexto()
  write_on(tab, "front A", 4)
  expect drawn_on(tab, "front A") == "4" and pencilled(tab) == []
  expect remark(tab).starts_with("Ouch!")
  tab.click("Write 2")
  expect drawn_on(tab, "front A") == "2" and pencilled(tab) == ["back B 12", "back A 1"]
}
