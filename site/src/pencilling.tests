// The pencil, as a player meets it.
import test_tabs { BrowserTab, css, open_tab }
import ./player {
  bind_by_hints, click_each, drawn_on, enter_number, listed, on_table, open_size, open_work, remark,
  square, write_on,
}
import ./rules/paper { Format }

with test_tabs

// The first sexto has an 11 on front B, and seals on back D and back F.
fn pencil_first_sexto() -> BrowserTab {
  tab = open_tab("/")
  open_size(tab, "Sexto")
  tab.click("Pencil")
  tab
}

// What's drawn in pencil on a sexto, with "v" after a page that's upside down.
fn pencilled(tab: BrowserTab) -> List<Text> {
  Format.sexto.panels().filter_map(panel => {
    name = Format.sexto.name_of(panel)
    page = try tab.texts(square(name, part: ".pencil text")).first()
    is_turned = tab.attribute(square(name, part: ".pencil"), "transform") == "rotate(180 45 60)"
    "{name} {page}{if is_turned { "v" } else { "" }}"
  })
}

const first_three: List<Text> = ["front A 2", "back B 12", "back A 1"]

const all_eleven: List<Text> = [
  "front A 2", "front C 3v", "front D 10v", "front E 6", "front F 7", "back B 12", "back A 1",
  "back D 9v", "back C 4v", "back F 8", "back E 5",
]

test "Pencil is off at first, and is remembered either way" {
  tab = open_tab("/")
  open_size(tab, "Sexto")
  expect not tab.is_checked("Pencil") and pencilled(tab) == []
  tab.press("p")
  tab.reload()
  expect tab.is_checked("Pencil") and pencilled(tab) == first_three
  tab.click("Pencil")
  tab.reload()
  expect not tab.is_checked("Pencil") and pencilled(tab) == []
}

test "the pencil follows a fold and an unfolding, on the sheet and on the table" {
  tab = pencil_first_sexto()
  expect tab.texts(css(".still .pencil text")) == ["2"]
  click_each(tab, ["Fold the top row down"])
  expect pencilled(tab) == all_eleven
  expect tab.texts(css(".still > .tile .pencil text")) == ["1", "12", "6", "7"]
  expect tab.texts(css(".board .pencil-gloss")) == ["3", "10", "9", "4"]
  expect tab.name_of(square("back D")) == "back D: pencilled 9, upside down, moon seal"
  click_each(tab, ["Unfold"])
  expect pencilled(tab) == first_three
}

test "pencil places no page, lists no sheet, changes no tick and isn't printed" {
  tab = pencil_first_sexto()
  tab.reload()
  expect tab.texts(css("#to-go")) == ["11 pages to place"] and listed(tab) == []
  expect tab.texts(css(".number-tile.placed")) == ["11"] and tab.is_disabled("Undo")
  click_each(tab, ["Fold the top row down"])
  tab.hover("Unfold")
  expect tab.texts(css(".meetings li")) == ["front A · front C", "11 · front D"]
  tab.set_printing(true)
  expect tab.texts(css(".printout text:not(.letter)")) == ["11"]
  expect tab.count(css(".printout .pencil")) == 0
}

test "a pencilled panel is written on like a blank one, and nothing is pencilled while one is red" {
  tab = pencil_first_sexto()
  write_on(tab, "front A", 4)
  expect drawn_on(tab, "front A") == "4" and pencilled(tab) == []
  expect remark(tab).starts_with("Ouch!")
  tab.click("Write 2")
  expect drawn_on(tab, "front A") == "2" and pencilled(tab) == ["back B 12", "back A 1"]
}

test "choosing a pencilled panel gives the last step of a shortest way there" {
  tab = pencil_first_sexto()
  click_each(tab, ["Fold the top row down"])
  for (name, reason) in [
    ("front D", "Fold 1 presses front D against page 11, so it would be 10."),
    ("front A", "Front A is stitched to page 11, so it would be 2."),
    ("back D", "Back D is back to back with page 10, so it would be 9."),
  ] {
    tab.click(square(name))
    expect remark(tab) == reason
  }

  tab.press("down")
  expect remark(tab) == "Back F shares the moon seal with page 9, so it would be 8."
}

const cover_clash =
  "Fold 2 clashes! It presses back B against page 1, but my first page can’t face another."

test "the first fold that clashes is named, and the pencil from before it stays and is explained" {
  tab = pencil_first_sexto()
  click_each(tab, ["Fold the top row down", square("front D"), "Fold the left column over"])
  expect remark(tab) == cover_clash and pencilled(tab) == all_eleven
  tab.click(square("front A"))
  expect remark(tab) == "Front A is stitched to page 11, so it would be 2. But fold 2 clashes."
  click_each(tab, ["Fold the top row down"])
  expect remark(tab) == cover_clash and pencilled(tab) == all_eleven
  tab.press("0")
  expect remark(tab).starts_with("I have no page 0.")
}

test "a clash calls its own fold It, and an earlier fold by its number" {
  tab = open_work(:octavo, number: 3)
  click_each(tab, ["Pencil", "Fold the left column over", "Turn over", "Fold the top row down"])
  expect remark(tab)
    == "Fold 2 clashes! Fold 1 presses front A against page 12, so it would be 13, but it also has to be 5."
  click_each(tab, ["Lay flat", "Fold the right column over"])
  expect remark(tab)
    == "Fold 1 clashes! It presses front C against page 16, but my last page can’t face another."
}

test "the pencil follows a wrong guess, until a fold shows it up" {
  tab = pencil_first_sexto()
  write_on(tab, "back F", 4)
  ten: List<Text> = [
    "front A 2", "front C 7v", "front D 6v", "front E 10", "front F 3", "back B 12", "back A 1",
    "back D 5v", "back C 8v", "back E 9",
  ]

  expect pencilled(tab) == ten and not remark(tab).contains("clashes")
  click_each(tab, ["Fold the top row down"])
  expect pencilled(tab) == ten
  expect remark(tab)
    == "Fold 1 clashes! It presses front C against page 2, so it would be 3, but it also has to be 7."
  tab.click("Hint")
  expect remark(tab) == "Something on back F isn’t how I remember it."
  tab.click("Erase")
  expect pencilled(tab) == all_eleven
}

test "ink that clashes by itself gets no pencil, and the spellbook says how" {
  tab = pencil_first_sexto()
  (name, page, how) = each(
    ("back A", 3, "Front A is stitched to page 11, so it would be 2, but it also has to be 4."),
    (
      "front E",
      2,
      "Front A is stitched to page 11, so it would be 2, but that has to be on front E.",
    ),
  )

  write_on(tab, name, page)
  expect tab.count(css(".slip")) == 0 and pencilled(tab) == []
  expect remark(tab) == "The ink clashes! {how}" and tab.is_disabled("Ink them in")
}

test "a seal that's pressed against another panel clashes, though neither has a page" {
  tab = pencil_first_sexto()
  click_each(tab, ["Turn over", "Fold the left column over"])
  expect pencilled(tab) == first_three
  expect remark(tab)
    == "Fold 1 clashes! It presses the moon seal on back D against back C, and not against its twin."
}

test "on a phone, the clash and the folded paper are in view together" {
  set_time_limit(120s)
  tab = pencil_first_sexto()
  tab.resize(360, 640)
  click_each(tab, ["Fold the top row down", "Fold the left column over"])
  tab.hover(css(".stage"))  // This scrolls down to the table.
  (said, paper) = (tab.bounding_box(css("#remark")), tab.bounding_box(css(".still")))
  expect remark(tab) == cover_clash
  expect 0.0 <= said.y and said.y + said.height <= paper.y and paper.y + paper.height <= 640.0
}

test "Ink them in writes the pencilled pages, which are then work like any other" {
  tab = pencil_first_sexto()
  write_on(tab, "back A", 3)
  click_each(tab, ["Undo", "Ink them in"])
  expect tab.texts(css("#to-go")) == ["8 pages to place"] and listed(tab) == ["1 begun"]
  tab.reload()
  expect ["front A", "back A", "back B"].map(name => drawn_on(tab, name)) == ["2", "1", "12"]
  expect pencilled(tab) == [] and tab.is_disabled("Ink them in")
}

test "the keys ink in only pencil that's showing, and go on working once its button is disabled" {
  tab = open_tab("/")
  tab.set_reduced_motion(true)  // This runs the test in Chromium, for its handling of the focus.
  open_size(tab, "Sexto")
  tab.press("i")
  expect tab.is_disabled("Undo") and tab.is_disabled("Ink them in")
  tab.press_in("Pencil", "space")
  keys = each("i", "tab enter")
  for key in keys.words() { tab.press(key) }
  expect tab.texts(css("#to-go")) == ["8 pages to place"]
  tab.press("ctrl+z")
  expect pencilled(tab) == first_three and tab.is_disabled("Undo")
}

test "two folds pencil in all of the third sextodecimo, and the rest bind it once that's inked" {
  set_time_limit(120s)
  tab = open_tab("/")
  open_size(tab, "Sextodecimo")
  enter_number(tab, "3")
  tab.click("Pencil")
  expect tab.count(css(".board .pencil")) == 10
  click_each(tab, ["Fold the bottom row up"])
  expect tab.count(css(".board .pencil")) == 22
  expect tab.texts(square("front L", part: ".pencil text")) == ["3"]
  click_each(tab, ["Turn over", "Fold the left 2 columns over"])
  expect tab.count(css(".board .pencil")) == 30
  tab.click("Ink them in")
  expect tab.count(css(".board .page")) == 32 and tab.count(css(".slip")) == 0
  click_each(tab, [
    "Fold the top row down",
    "Turn over",
    "Fold the top row down",
    "Fold the left column over",
  ])
  expect remark(tab).starts_with("I’m me again!")
}

test "pencil binds no book, but once the folds are done a hint inks it in, as one step" {
  tab = pencil_first_sexto()
  click_each(tab, ["Fold the top row down", "Fold the left column over", "Unfold"])
  click_each(tab, ["Turn over", "Fold the bottom row up", "Fold the left column over"])
  expect remark(tab).starts_with("Oh, that feels familiar!") and listed(tab) == ["1 begun"]
  shut = on_table(tab)
  tab.click("Hint")
  expect remark(tab) == "Those are my folds! Now my pages only need inking in."
  tab.click("Show me")
  expect remark(tab).starts_with("I’m me again!")
  tab.press("ctrl+z")
  expect tab.texts(css(".board .page")) == ["11"] and pencilled(tab) == all_eleven
  expect on_table(tab) == shut and shut.size == 1
}

test "a dead end needn't clash, and a hint still points it out" {
  tab = pencil_first_sexto()
  click_each(tab, ["Fold the bottom row up"])
  expect pencilled(tab) == first_three and not remark(tab).contains("clashes")
  tab.click("Hint")
  expect remark(tab).starts_with("No folds from here will make me.")
  click_each(tab, ["Show me"])
  expect tab.is_disabled("Unfold")
}

test "with Pencil on a hint goes straight to the folds, and the switch puts a hint away" {
  tab = pencil_first_sexto()
  tab.click("Hint")
  expect remark(tab).starts_with("Front A and front C must meet next.")
  click_each(tab, ["Pencil", "Hint"])
  expect remark(tab).starts_with("Front A meets page 11 at the stitches")
}

test "with Pencil on, hints bind a sheet of any size from a wrong page and a wrong fold" {
  set_time_limit(120s)
  tab = open_tab("/")
  open_size(tab, each(Format.all).title)
  click_each(tab, ["Pencil", "Write 7", "Fold the left column over"])
  bind_by_hints(tab)
  expect remark(tab).starts_with("I’m me again!")
}
