import test_tabs { css, open_tab, wait }
import ./player {
  click_each, drawn_on, fill_first_quarto, open_filled, open_size, open_with_own_storage, open_work,
  own_route, remark, square, write_on,
}
import ./rules/paper { Format }

with test_tabs

test "a hint threads two panels together, and goes when the sheet changes" {
  tab = open_tab("/")
  tab.click(square("back B"))
  tab.click("Hint")
  expect remark(tab).starts_with("Back B meets page 5 back to back")

  // These are the middles of front B and back B, which is seen on the left of the back.
  expect tab.attribute(css(".thread .from"), "cx") == "141"
  expect tab.attribute(css(".thread .to"), "cx") == "257"
  expect drawn_on(tab, "back B") == ""
  tab.click("Write 6")
  expect tab.count(css(".thread")) == 0 and not tab.is_visible("Show me")
}

test "a hint shows a panel that faces a filled one" {
  tab = open_tab("/")
  write_on(tab, "back B", 6)
  tab.click(square("back D"))
  tab.press("h")
  expect remark(tab).starts_with("Back D shares a seal with page 6, the moon.")
  tab.click("Show me")
  expect drawn_on(tab, "back D") == "7v"
}

test "a mistake that breaks no rule yet is pointed out first" {
  tab = open_tab("/")
  write_on(tab, "front C", 7)
  expect tab.count(css(".slip")) == 0
  tab.click("Hint")
  expect remark(tab) == "Something on front C isn’t how I remember it."
  tab.click("Show me")
  expect drawn_on(tab, "front C") == "v"
}

test "once the sheet is full, hints are about the folds" {
  tab = open_tab("/")
  fill_first_quarto(tab)
  click_each(tab, ["Fold the top row down", "Hint"])
  expect remark(tab).starts_with("No folds from here will make me.")
  click_each(tab, ["Show me", "Hint"])
  expect remark(tab) == "Page 6 and page 7 must meet next, and they’re underneath. Turn me over."
  click_each(tab, ["Show me", "Hint"])
  expect tab.texts(css(".tile.wanted .page")) == ["6", "7"]
}

test "folds that can't make the book are pointed out before any page is written" {
  tab = open_work(:sexto)
  click_each(tab, ["Fold the bottom row up", "Hint"])
  expect remark(tab).starts_with("No folds from here will make me.")
  click_each(tab, ["Show me"])
  expect tab.is_disabled("Unfold")
}

test "when the rules run dry a hint asks for a fold, and a page's hint names its fold or its seal" {
  tab = open_work(:sexto)
  for (name, page) in [("front A", 2), ("back A", 1), ("back B", 12)] { write_on(tab, name, page) }
  tab.click("Hint")
  expect remark(tab).starts_with("Page 2 and front C must meet next.")
  click_each(tab, ["Show me"])
  expect tab.is_enabled("Unfold") and tab.texts(css("#to-go")) == ["8 pages to place"]
  click_each(tab, ["Lay flat", "Fold the top row down", square("front C"), "Hint"])
  expect remark(tab).starts_with("Fold 1 presses front C against page 2.")
  tab.click("Show me")
  expect drawn_on(tab, "front C") == "3v"
  write_on(tab, "back F", 8)
  click_each(tab, [square("back D"), "Hint"])
  expect remark(tab).starts_with("Back D shares a seal with page 8, the moon.")
  tab.click("Show me")
  expect drawn_on(tab, "back D") == "9v"
}

test "hints carry on from a route of the player's own, and no fold on it is called wrong" {
  set_time_limit(120s)
  format = each(Format.all)
  tab = open_filled(format)
  for button in own_route(format) {
    expect remark(tab).starts_with("Every page has a place!")
    tab.click("Hint")
    expect remark(tab).contains(" must meet next")
    click_each(tab, [button])
  }

  expect remark(tab).starts_with("I’m me again!")
}

test "a hint doesn't follow the player to another sheet" {
  tab = open_tab("/")
  tab.click("Hint")
  expect tab.is_visible("Show me")
  open_size(tab, "Sexto")
  expect not tab.is_visible("Show me")
}

test "choosing another panel puts a hint away, so that the next can be about that one" {
  tab = open_tab("/")
  tab.click(square("front A"))
  tab.click("Hint")
  expect remark(tab).starts_with("Front A meets page 5 at the stitches, so the two add up to 9.")
  tab.click(square("back B"))
  tab.click("Hint")
  expect remark(tab).starts_with("Back B meets page 5")
}

test "when Show me turns a page, that soaks through and writes nothing" {
  tab = open_tab("/")
  write_on(tab, "front D", 8)
  tab.click("Turn")
  tab.click("Ink soaks through")
  click_each(tab, ["Hint", "Show me"])
  expect drawn_on(tab, "front D") == "8v" and drawn_on(tab, "back D") == "v"
}

// The fourth duodecimo has its page 2 printed, and a 2 there may be the start of 24.
test "a hint is heard even if the digit just before it is refused" {
  tab = open_work(:duodecimo, number: 4)
  tab.click(square("front A"))
  tab.press("2")
  if each(true, false) { tab.press("h") } else { tab.click("Hint") }
  wait(each(0s, 2s))
  expect remark(tab)
    == "Back C meets page 10 back to back. They’re one leaf, as 1 and 2 are, or 3 and 4."
  tab.click("Show me")
  expect drawn_on(tab, "front A") == "" and drawn_on(tab, "back C").starts_with("9")
}

test "a first digit that's refused is still explained if no hint is asked for" {
  tab = open_work(:duodecimo, number: 4)
  tab.click(square("front A"))
  tab.press("2")
  if each(true, false) { wait(2s) } else { tab.press("enter") }
  expect remark(tab) == "Page 2 is already printed on me, and I only have one."
}

// On the fourth duodecimo, a 1 or a 2 waits for a second digit, and both 2 and 10 are refused.
type Press = one | two | zero | turn | enter | right | left | undo | pause | hint_key | hint_button
type Presses = List<Press> where it.size <= 12

test "Hint always gets a hint's words, and Show me is only offered beside them" (presses: Presses) {
  set_time_limit(120s)
  tab = open_work(:duodecimo, number: 4)
  for press in presses {
    is_asking = press == :hint_key or (press == :hint_button and tab.is_visible("Hint"))
    match press {
      :one => tab.press("1")
      :two => tab.press("2")
      :zero => tab.press("0")
      :turn => tab.press("t")
      :enter | :right | :left => tab.press_in(css(".square[aria-current=true]"), press.name)
      :undo => tab.press("ctrl+z")
      :pause => wait(1100ms)
      :hint_key => tab.press("h")
      :hint_button => tab.click(css(".bubble button"))
    }

    is_hint = [" meets page ", ". They face each other", " must meet ", "isn’t how I remember"].any(
      it => remark(tab).contains(it)
    )
    expect tab.is_visible("Show me") == is_hint
    expect is_hint or not is_asking
  }
}

test "a refusal that follows a hint takes Show me away with the hint's words" {
  tab = open_tab("/")
  for key in ["h", "5"] { tab.press(key) }
  expect remark(tab).starts_with("Page 5 is already printed") and not tab.is_visible("Show me")
  tab.click("Hint")
  expect remark(tab).starts_with("Back B meets page 5") and tab.is_visible("Show me")
}

test "a double click on Hint only says the hint, and one on Show me only acts on it" {
  tab = open_work(:octavo, number: 3)
  tab.double_click("Hint")
  expect remark(tab).starts_with("Front G meets page 3 back to back")
  expect drawn_on(tab, "front G") == "" and tab.is_visible("Show me")
  wait(1s)
  tab.double_click("Show me")
  expect drawn_on(tab, "front G") == "4" and tab.is_visible("Hint")
  expect remark(tab).starts_with("Still 13 pages missing.")
}

test "quick presses of the hint's button all count if they're separate clicks, or keys" {
  tab = open_work(:octavo, number: 3)
  key = each(none, some("enter"), some("space"))
  for label in ["Hint", "Show me", "Hint"] {
    if key is some(pressed) { tab.press_in(label, pressed) } else { tab.click(label) }
  }

  expect drawn_on(tab, "front G") == "4" and tab.is_visible("Show me")
}

// It begins with a mistake and a wrong fold, so between them these runs meet every kind of hint.
test "whatever the hint, a double click on its button leaves the page as a single click does" {
  set_time_limit(120s)
  (single, double) = (open_tab("/"), open_with_own_storage())
  shows_pencil = each(false, true)
  for tab in [single, double] {
    write_on(tab, "front C", 7)
    click_each(tab, ["Fold the top row down"])
    if shows_pencil { tab.click("Pencil") }
  }

  button = css(".bubble button")
  while single.is_visible(button) {
    single.click(button)
    double.double_click(button)
    wait(1s)
    expect double.screen() == single.screen()
  }

  expect double.is_visible("Your book")
}
