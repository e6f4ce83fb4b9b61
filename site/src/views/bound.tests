import test_tabs { css, open_tab, wait }
import ../player { bind_by_hints, bind_first_quarto, drawn_on, enter_number, fold, remark }

with test_tabs

test "the bound book can be read from cover to cover" {
  tab = open_tab("/")
  bind_first_quarto(tab)
  expect tab.is_disabled("Previous page")
  var seen: List<Text> = [tab.texts(css(".book [aria-hidden=false] .folio")).join(" ")]
  for _ in 0..4 {
    tab.click("Next page")
    seen.push(tab.texts(css(".book [aria-hidden=false] .folio")).join(" "))
  }

  expect seen == ["1", "2 3", "4 5", "6 7", "8"] and tab.is_disabled("Next page")
  tab.click("Previous page")
  expect tab.texts(css("#opening")) == ["Pages 6 and 7"]
  expect tab.texts(css(".book .title"))
    == ["To Summon a Cat", "To Banish a Worry", "To Borrow the Moon"]
}

test "a stray key doesn't spoil a bound book, but it can be unfolded" {
  tab = open_tab("/")
  bind_first_quarto(tab)
  for key in ["3", "t", "backspace", "h"] { tab.press(key) }
  expect remark(tab).starts_with("I’m me again!")
  fold(tab, ["Unfold"])
  expect drawn_on(tab, "back C") == "2v" and tab.is_visible("Folding table")
}

test "the shelf remembers which sizes have been bound" {
  tab = open_tab("/")
  bind_first_quarto(tab)
  tab.click("Another sheet")
  tab.reload()
  expect tab.texts(css("[role=tab] small"))
    == ["★ 8 pages", "12 pages", "16 pages", "24 pages", "32 pages"]
}

test "a bound book leads on to the next size" {
  tab = open_tab("/")
  bind_first_quarto(tab)
  tab.click("On to the sexto")
  expect tab.count(css(".square")) == 12
}

test "each bound book opens at its cover" {
  tab = open_tab("/")
  bind_first_quarto(tab)
  tab.click("Another sheet")
  bind_by_hints(tab)
  tab.click("Next page")
  enter_number(tab, "1")
  expect tab.texts(css("#opening")) == ["Front cover"]
}

test "no opening of the book makes the page scroll sideways" {
  set_time_limit(120s)
  tab = open_tab("/")
  tab.resize(each(360, 1280), 800)
  bind_first_quarto(tab)
  for _ in 0..4 {
    tab.click("Next page")
    wait(1s)
    expect not tab.overflows_horizontally(css("html"))
  }
}
