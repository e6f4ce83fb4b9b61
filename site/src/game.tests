// Starting over, taking another sheet, and binding the book.
import test_tabs { css, open_tab }
import ./player {
  begin_two_quartos, bind_first_quarto, click_each, drawn_on, enter_number, fill_first_quarto,
  listed, on_table, open_listed, open_work, remark, sheet_name,
}

with test_tabs

test "starting over keeps the puzzle, and both it and another sheet begin clean and flat" {
  tab = open_tab("/")
  tab.click("Another sheet")
  tab.click("Hint")
  click_each(tab, ["Show me", "Fold the top row down"])
  expect tab.texts(css(".bench h2")).has("Quarto no. 2 6 pages to place")
  (button, heading) = each(("Start over", "Quarto no. 2"), ("Another sheet", "Quarto no. 3"))
  click_each(tab, [button])
  expect tab.texts(css(".bench h2")).has("{heading} 7 pages to place")
  expect on_table(tab) == ["A", "B", "C", "D"]
}

test "turning the sheet over twice leaves nothing to unfold" {
  tab = open_tab("/")
  click_each(tab, ["Turn over", "Turn over"])
  expect on_table(tab) == ["A", "B", "C", "D"] and tab.is_disabled("Unfold")
}

test "after the last sheet comes the first" {
  tab = open_work(:sextodecimo, 999_999)
  tab.click("Another sheet")
  expect sheet_name(tab) == "Sextodecimo no. 1"
}

test "starting over clears the open sheet alone" {
  tab = begin_two_quartos()
  enter_number(tab, "1")
  tab.click("Start over")
  tab.reload()
  expect sheet_name(tab) == "Quarto no. 1" and tab.texts(css(".board .page")) == ["5"]
  expect listed(tab) == ["2 begun"]
  open_listed(tab, "2 begun")
  expect drawn_on(tab, "back B") == "5v"
}

test "starting a bound book over takes it off the list, and leaves its size's star" {
  tab = open_tab("/")
  bind_first_quarto(tab)
  tab.click("Start over")
  expect listed(tab) == [] and tab.texts(css("[role=tab] small"))[0] == "★ 8 pages"
  tab.click("Undo")
  expect listed(tab) == ["1 bound"]
}

test "the book is bound once the last page is right, whether that's before or after the folds" {
  tab = open_tab("/")
  click_each(tab, ["Turn over", "Fold the top row down", "Fold the left column over"])
  expect remark(tab).starts_with("Oh, that feels familiar!")
  fill_first_quarto(tab)
  expect remark(tab).starts_with("I’m me again! All 8 pages")
}

test "other folds that make the same book are accepted too" {
  tab = open_tab("/")
  fill_first_quarto(tab)
  expect remark(tab).starts_with("Every page has a place!")
  last = each("Fold the left column over", "Fold the right column over")
  if each(true, false) {
    click_each(tab, ["Turn over", "Fold the top row down", last])
  } else {
    click_each(tab, ["Turn over", "Fold the bottom row up", "Turn over", last])
  }

  expect remark(tab).starts_with("I’m me again!")
}
