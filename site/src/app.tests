import test_tabs { css, open_tab }
import ./player { bind_first_quarto, open_size }

with test_tabs

test "the size tabs remember which sizes have been bound" {
  tab = open_tab("/")
  bind_first_quarto(tab)
  tab.click("Another sheet")
  tab.reload()
  expect tab.texts(css("[role=tab] small"))
    == ["★ 8 pages", "12 pages", "16 pages", "24 pages", "32 pages"]
}

test "the page fits a phone, from the largest sheet to a bound book" {
  set_time_limit(120s)
  tab = open_tab("/")
  tab.resize(360, 740)
  bind_first_quarto(tab)
  expect not tab.overflows_horizontally(css("html"))
  open_size(tab, "Sextodecimo")
  expect not tab.overflows_horizontally(css("html"))
  expect not tab.overflows_horizontally(css("[role=tablist]"))
}

test "no run of clicks and reloads makes the page panic" {
  set_time_limit(120s)
  tab = open_tab("/")
  tab.run_random_steps(80)
}
