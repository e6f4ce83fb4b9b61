import test_tabs { css, open_tab, wait }

with test_tabs

test "the keyboard is told what soaking does" {
  tab = open_tab("/")
  tab.focus("Erase")
  tab.press("tab")
  wait(1s)
  expect tab.is_focused("Ink soaks through")
  expect tab.texts(css("[role=tooltip]"))
    == ["Writing on a panel also fills in the other side of its leaf"]
}
