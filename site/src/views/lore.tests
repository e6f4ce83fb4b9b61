import test_tabs { css, open_tab }
import ../player { open_size }

with test_tabs

test "the rules use the numbers of the sheet that's open" {
  tab = open_tab("/")
  expect tab.has_text(css("#lore"), "add up to 9.") and tab.has_text(css("#lore"), "from 1 to 8.")
  open_size(tab, "Octavo")
  expect tab.has_text(css("#lore"), "add up to 17.")
}

test "How to play explains the pencil, and lists its keys" {
  tab = open_tab("/")
  tab.click("Keys")
  for words in ["Switch Pencil on", "Ink them in", "A fold clashes if", "Pencil on or off"] {
    expect tab.has_text(css("#lore"), words)
  }
}

test "How to play tells of Print the puzzle" {
  expect open_tab("/").has_text(css("#lore"), "Print the puzzle")
}
