import test_tabs { css, open_tab }
import ./player {
  click_each, open_filled, open_size, open_with_own_storage, open_work, own_route, remark, square,
  write_on,
}
import ./rules/foldings { all_books }
import ./rules/paper { Format }
import ./rules/puzzle { deal }
import ./spells { spell_on }

with test_tabs

test "a new quarto has the panel chosen that the spellbook says to try" {
  tab = open_work(:quarto, number: u32(each(1..=12)))
  suggested = remark(tab).cut_text("Try the back of page ").1 else panic("it suggests a panel")
  page = suggested.replace(".", "").to_int() else panic("by its page")
  tab.press("{if page % 2 == 1 { page + 1 } else { page - 1 }}")
  expect remark(tab).starts_with("Still 6 pages missing.")
  tab.press("h")
  expect not remark(tab).contains("isn’t how I remember")
}

test "a slip is marked and explained until it's mended" {
  tab = open_tab("/")
  write_on(tab, "front A", 2)
  expect remark(tab) == "Ouch! Page 2 is stitched to page 5. Stitched pages must add up to 9."
  expect tab.name_of(square("front A")) == "front A: page 2, breaks a rule"
  expect tab.count(css(".slip")) == 1
  tab.click("Write 4")
  expect remark(tab).starts_with("Still 6 pages missing.") and tab.count(css(".slip")) == 0
}

test "of several slips, the one on the chosen panel is explained" {
  tab = open_tab("/")
  write_on(tab, "front A", 2)
  write_on(tab, "back B", 4)
  expect remark(tab).starts_with("Eek! Page 4 is back to back with page 5.")
}

test "the spellbook says why something wasn't written" {
  tab = open_tab("/")
  (panel, key, reason) = each(
    ("front A", "9", "I have no page 9. Mine go from 1 to 8."),
    ("front A", "5", "Page 5 is already printed on me, and I only have one."),
    ("front B", "4", "Ow! That number is printed on me. It won’t come off."),
    ("front C", "t", "That hat is printed on me. It won’t turn."),
  )

  tab.click(square(panel))
  tab.press(key)
  expect remark(tab) == reason and tab.is_disabled("Undo")
  tab.click(square("back A"))
  expect remark(tab).starts_with("Oh dear.")
}

// The first sexto has an 11 on front B, and seals on back D and back F.
test "a hint and a slip both give the open sheet's total" {
  tab = open_tab("/")
  open_size(tab, "Sexto")
  tab.click("Hint")
  expect remark(tab) == "Front A meets page 11 at the stitches, so the two add up to 13."
  tab.click("Write 4")
  expect remark(tab) == "Ouch! Page 4 is stitched to page 11. Stitched pages must add up to 13."
}

test "sealed pages that can't face each other are explained" {
  tab = open_tab("/")
  write_on(tab, "back B", 6)
  write_on(tab, "back D", 1)
  expect remark(tab).starts_with("Oh no. Page 1 shares a seal with page 6.")
}

test "a shut packet that isn't the book says why, and earns no star" {
  tab = open_tab("/")
  if each(true, false) {
    write_on(tab, "back A", 7)
    click_each(tab, [
      "Turn over",
      "Fold the top row down",
      "Turn over",
      "Fold the left column over",
    ])
    expect remark(tab)
      == "I’m shut, but I’m all in a muddle. Page 1 falls on front B, which says 5."
  } else {
    open_size(tab, "Octavo")
    click_each(tab, [
      "Fold the top row down",
      "Fold the left column over",
      "Fold the right column over",
      "Fold the left column over",
    ])
    expect remark(tab).starts_with("Some of my leaves aren’t caught in the spine.")
  }

  expect tab.texts(css("[role=tab] small"))
    == ["8 pages", "12 pages", "16 pages", "24 pages", "32 pages"]
}

// No dealt sheet gets this far, since the fold that parts the seals is pointed out first.
test "a book that only its seals rule out isn't called familiar" {
  var ruled_out = 0
  for number in 1..=10 {
    puzzle = deal(:sexto, number)
    sheet = Sheet(puzzle)
    for book in all_books(:sexto).filter(other => other != puzzle.answer) {
      if book.format.panels().any(panel => sheet.contradicts(book, panel)) { continue }
      expect about_reading(sheet, book).text
        == "I’m shut, but a pair of my seals isn’t face to face."
      ruled_out += 1
    }
  }

  expect ruled_out > 0
}

test "the sexto that folds like a letter doesn't call that tucking, and How to play allows it" {
  tab = open_work(:sexto, number: 4)
  expect remark(tab)
    == "Three rows this time. Was I folded like a letter, or pleated like a fan? I can’t bear to look."
  for words in [
    "Tucking in means sliding a flap between layers that are already folded.",
    "Folding in three like a letter is allowed.",
  ] {
    expect tab.has_text(css("#lore"), words)
  }

  click_each(tab, [
    "Pencil",
    "Fold the bottom row up",
    "Fold the bottom row up",
    "Fold the left column over",
    "Ink them in",
  ])
  expect tab.is_visible("Your book")
}

// Any mention but the rule against it, and what that rule means.
fn speaks_of_tucking(text: Str) -> Bool {
  text.replace("no tucking in", "").replace("Tucking in means", "").lower_ascii().contains("tuck")
}

test "in every size, the page speaks of tucking only to forbid it, before and after binding" {
  set_time_limit(120s)
  format = each(Format.all)
  (fresh, tab) = (open_with_own_storage(), open_filled(format))
  open_size(fresh, format.title)
  expect fresh.screen().contains("no tucking in") and not speaks_of_tucking(fresh.screen())
  for button in own_route(format) {
    click_each(tab, [button])
    expect not speaks_of_tucking(tab.screen())
  }
}

test "no spell speaks of tucking" (page: u8, number: u32) {
  spell = spell_on(page, number)
  expect not speaks_of_tucking("{spell.title} {spell.verse}")
}
