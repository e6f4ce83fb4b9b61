import ./examples { panel_named }
import ./puzzle { deal }

// The first quarto has an upright 5 printed on front B, and an upside-down mark on front C.
fn quarto() -> Sheet { Sheet(deal(:quarto, 1)) }
fn at(name: Str) -> Panel { panel_named(:quarto, name) }

test "a new sheet shows its clues and nothing else" {
  sheet = quarto()
  expect sheet.page_on(at("front B")) == 5 and sheet.way_of(at("front B")) == :upright
  expect sheet.page_on(at("front C")) is none and sheet.way_of(at("front C")) == :upside_down
  expect sheet.blank_count() == 7
}

test "writing a page again moves it" {
  var sheet = quarto()
  sheet.write(at("front A"), 4)
  sheet.write(at("back A"), 4)
  expect sheet.page_on(at("front A")) is none and sheet.panel_of(4) == at("back A")
}

test "print can't be moved, covered, turned or erased, and there's no page 0 or 9" {
  var sheet = quarto()
  expect not sheet.write(at("front A"), 5) and not sheet.write(at("front B"), 4)
  expect not sheet.turn(at("front B")) and not sheet.turn(at("front C"))
  expect not sheet.erase(at("front B"))
  expect not sheet.write(at("front A"), 0) and not sheet.write(at("front A"), 9)
  expect sheet == quarto()
}

test "a page is written the way up that its row is, unless its panel was turned first" {
  var sheet = quarto()
  sheet.write(at("back D"), 7)
  expect sheet.way_of(at("back D")) == :upside_down
  sheet.turn(at("front A"))
  sheet.write(at("front A"), 4)
  expect sheet.way_of(at("front A")) == :upside_down
}

test "erasing a page leaves a printed mark" {
  var sheet = quarto()
  sheet.write(at("front C"), 1)
  sheet.erase(at("front C"))
  expect sheet == quarto()
}

test "ink soaks through to the other side of the leaf" {
  var sheet = quarto()
  sheet.write(at("front D"), 8)
  sheet.soak_through(at("front D"))
  expect sheet.page_on(at("back D")) == 7 and sheet.way_of(at("back D")) == :upside_down
}
