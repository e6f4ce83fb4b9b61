import test_tabs { css, open_tab, wait }

with test_tabs

test "the keyboard is told what soaking does" {
  tab = open_tab("/")
  tab.focus("Erase")
  tab.press("tab")
  wait(1s)
  expect tab.is_focused("Ink soaks through")
  expect tab.texts(css("[role=tooltip]"))
    == ["Writing on a panel also fills in the other side of its leaf"]
}

test "Tab brings up every tooltip on the page" {
  set_time_limit(120s)
  tab = open_tab("/")
  for button in ["Write 4", "Turn", "Undo"] { tab.click(button) }
  tab.focus("How to play")
  var shown = Set<Text>()
  for _ in 0..40 {
    tab.press("tab")
    wait(400ms)
    for tip in tab.texts(css("[role=tooltip]")) { _ = shown.add(tip) }
  }

  unseen = shown.keys().map(tip => ":not([data-tip=\"{tip}\"])").join("")
  expect shown.has("Undo") and tab.count(css("[data-tip]{unseen}")) == 0
}
