import test_tabs { css, open_tab, wait }
import ./player { click_each, on_table, open_size }

with test_tabs

test "a fold that's interrupted leaves the table right" {
  tab = open_tab("/")
  tab.click("Fold the top row down")
  wait(100ms)
  expect tab.count(css(".moving")) == 1
  match each("undo", "leave") {
    "undo" => tab.click("Undo")
    else => open_size(tab, "Sexto")
  }

  wait(1s)
  expect on_table(tab)[..4] == ["A", "B", "C", "D"] and tab.count(css(".moving")) == 0
}

test "with reduced motion, a fold is made at once" {
  tab = open_tab("/")
  tab.set_reduced_motion(true)
  tab.click("Fold the left column over")
  expect on_table(tab) == ["A", "C"]
}

test "a flap's underside is the bottom of its pile" {
  tab = open_tab("/")
  click_each(tab, ["Fold the top row down"])
  tab.click("Fold the left column over")
  expect tab.texts(css(".flap .tile:not(.underside) .letter")) == ["A"]
  expect tab.texts(css(".flap .underside .letter")) == ["C"]
}

test "taking another sheet isn't shown as an unfolding, and ends the fold that's in motion" {
  tab = open_tab("/")
  tab.click("Fold the top row down")
  wait(each(100ms, 1s))
  tab.click("Another sheet")
  expect tab.count(css(".moving")) == 0 and on_table(tab) == ["A", "B", "C", "D"]
}
