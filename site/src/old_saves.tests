// Saves that earlier releases wrote.
import test_tabs { css, open_tab }
import ./player {
  drawn_on, enter_number, listed, old_key, open_save, open_size, remark, save_key, sheet_name,
  write_on,
}

with test_tabs

// The page's first release saved this: a bound sexto, and two marks on a quarto.
const first_save: Str = embed "golden/first_release_save.json"

// And this: a 7 on back E of octavo no. 3, after a look at quarto no. 2.
const octavo_save: Str = embed "golden/first_release_octavo.json"

test "work that the first release saved is still on the same puzzles" {
  tab = open_save(old_key, first_save)
  expect remark(tab).starts_with("I’m me again! All 12 pages")
  expect tab.texts(css(".bench h2")) == ["Sexto no. 3", "Your book"]
  open_size(tab, "Quarto")
  expect ["front A", "front B", "back D"].map(name => drawn_on(tab, name)) == ["4", "5", "v"]
  expect tab.is_checked("Ink soaks through")
}

test "the first release's work outlasts a new save, which a tab of that release can't spoil" {
  tab = open_save(old_key, first_save)
  open_size(tab, "Quarto")
  write_on(tab, "front D", 8)
  expect tab.stored(:local, old_key) == first_save
  tab.store(:local, old_key, `{"format":"octavo"}`)
  tab.reload()

  // That save has the ink soaking through, which gives the 7.
  expect tab.texts(css(".board .page")) == ["4", "5", "8", "7"]
  open_size(tab, "Sexto")
  expect tab.texts(css(".bench h2")) == ["Sexto no. 3", "Your book"]
  expect tab.texts(css("[role=tab] small"))[1] == "★ 12 pages"
}

test "a sheet that the first release saved is listed, and can be gone back to" {
  tab = open_save(old_key, octavo_save)
  expect sheet_name(tab) == "Octavo no. 3" and drawn_on(tab, "back E").starts_with("7")
  expect listed(tab) == ["3 begun"]
  enter_number(tab, "1")
  tab.reload()
  expect sheet_name(tab) == "Octavo no. 1" and not drawn_on(tab, "back E").starts_with("7")
  enter_number(tab, "3")
  expect drawn_on(tab, "back E").starts_with("7")
  open_size(tab, "Quarto")
  expect sheet_name(tab) == "Quarto no. 2" and listed(tab) == []
}

test "if the first save after the first release's fails, both tabs' work is still kept" {
  (first, second) = (open_save(old_key, octavo_save), open_tab("/"))
  first.set_storage_full(true)
  write_on(first, "front G", 4)
  first.set_storage_full(false)
  open_size(second, "Sexto")
  write_on(second, "front A", 2)
  first.click("Turn over")
  expect drawn_on(second, "back E") == "7" and drawn_on(second, "front G") == "4"
  open_size(second, "Sexto")
  expect drawn_on(second, "front A") == "2"
}

test "a save from before the pencil opens with its work, and with Pencil off" {
  tab = open_tab("/")
  write_on(tab, "front D", 8)
  save = (tab.stored(:local, save_key) else "").replace(`,"shows_pencil":false`, "")
  later = open_save(save_key, save)
  expect not save.contains("pencil")
  expect drawn_on(later, "front D") == "8v" and not later.is_checked("Pencil")
}
