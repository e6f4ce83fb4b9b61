import test_tabs { css, open_tab }
import ../player { bind_by_hints, bind_first_quarto, click_each, drawn_on, open_work, remark }

with test_tabs

test "a stray key doesn't spoil a bound book, but it can be unfolded" {
  tab = open_tab("/")
  bind_first_quarto(tab)
  for key in ["3", "t", "backspace", "h"] { tab.press(key) }
  expect remark(tab).starts_with("I’m me again!")
  click_each(tab, ["Unfold"])
  expect drawn_on(tab, "back C") == "2v" and tab.is_visible("Folding table")
}

test "a bound book leads on to the next size" {
  tab = open_tab("/")
  bind_first_quarto(tab)
  tab.click("On to the sexto")
  expect tab.count(css(".square")) == 12
}

test "the largest book can be printed, and leads on to no other size" {
  set_time_limit(120s)
  tab = open_work(:sextodecimo, number: 3)
  tab.click("Pencil")
  bind_by_hints(tab)
  expect tab.texts(css(".actions button")) == ["Print the booklet"]
}
