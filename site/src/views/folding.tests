import test_tabs { BrowserTab, css, open_tab, wait }
import ../player { click_each, on_table, open_size }

with test_tabs

test "the table shows the top of each pile, the way up that it lies" {
  tab = open_tab("/")
  expect on_table(tab) == ["A", "B", "C", "D"]
  click_each(tab, ["Turn over"])
  expect on_table(tab) == ["B", "A", "D", "C"]
  click_each(tab, ["Fold the top row down"])
  expect on_table(tab) == ["B", "A"] and tab.texts(css(".still .page")) == ["5"]
  expect tab.attribute(css(".still .tile:first-child > g"), "transform") == "rotate(180 45 60)"
  click_each(tab, ["Unfold"])
  expect on_table(tab) == ["B", "A", "D", "C"]
  click_each(tab, ["Lay flat"])
  expect on_table(tab) == ["A", "B", "C", "D"] and tab.is_disabled("Unfold")
}

test "every crease has an arrow, and a middle one has two" {
  tab = open_tab("/")
  open_size(tab, "Duodecimo")
  expect tab.count(css(".arrow")) == 6
  click_each(tab, ["Fold the left 2 columns over", "Fold the bottom row up"])
  expect on_table(tab) == ["B", "A", "K", "L"] and tab.count(css(".arrow")) == 4
}

test "a flap that's lifted to peek drops when its arrow goes" {
  tab = open_tab("/")
  click_each(tab, ["Fold the top row down", "Undo"])
  tab.hover("Fold the bottom row up")
  expect tab.count(css(".flap")) == 1
  tab.press("ctrl+shift+z")
  wait(1s)
  expect on_table(tab) == ["A", "B"] and tab.count(css(".flap")) == 0
  expect tab.is_visible("Your last fold pressed together")
}

test "each arrow is at the end of the crease that it folds" {
  tab = open_tab("/")
  open_size(tab, "Sextodecimo")
  wait(1s)
  paper = tab.bounding_box(css(".still"))
  for (name, crease) in [("left column", 1.0), ("right 2 columns", 2.0), ("right column", 3.0)] {
    arrow = tab.bounding_box("Fold the {name} over")
    expect (arrow.x + arrow.width / 2.0 - paper.x - paper.width * crease / 4.0).abs() < 1.0
  }

  for (name, crease) in [("top row down", 1.0), ("top 2 rows down", 2.0), ("bottom row up", 3.0)] {
    arrow = tab.bounding_box("Fold the {name}")
    expect (arrow.y + arrow.height / 2.0 - paper.y - paper.height * crease / 4.0).abs() < 1.0
  }
}

test "each arrow pictures the part that it lifts, and points away from it" {
  tab = open_tab("/")
  open_size(tab, "Sextodecimo")

  // These are the edges of that part, in quarters of the picture: left, top, right and bottom.
  for (name, expected) in [
    ("left column over", [0, 0, 1, 4]), ("left 2 columns over", [0, 0, 2, 4]),
    ("right column over", [3, 0, 4, 4]), ("right 2 columns over", [2, 0, 4, 4]),
    ("top row down", [0, 0, 4, 1]), ("top 2 rows down", [0, 0, 4, 2]),
    ("bottom row up", [0, 3, 4, 4]), ("bottom 2 rows up", [0, 2, 4, 4]),
  ] {
    arrow = "[aria-label='Fold the {name}']"
    (lifted, pointer) = (quarters(tab, arrow, ".lifted"), quarters(tab, arrow, ".pointer"))
    expect lifted == expected
    expect [0, 1, 2, 3].any(edge => pointer[edge] == lifted[(edge + 2) % 4])
  }
}

fn quarters(tab: BrowserTab, arrow: Str, part: Str) -> List<Int> {
  (whole, boxes) = (tab.bounding_box(css("{arrow} svg")), tab.bounding_boxes(css("{arrow} {part}")))
  (first, last) = (boxes[0], boxes[boxes.size - 1])
  [
    first.x - whole.x,
    first.y - whole.y,
    last.x + last.width - whole.x,
    last.y + last.height - whole.y,
  ].map(it => (4.0 * it / whole.width).round().to_int() else panic("the picture has a size"))
}
