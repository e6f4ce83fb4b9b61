// What the spellbook says.
import ./pen { Refusal }
import ./rules/book { Book, Flaw }
import ./rules/hints { Hint }
import ./rules/meetings { meetings_of }
import ./rules/packet { Fold, Move }
import ./rules/paper { Panel }
import ./rules/pencil { Clash, Culprit, Inference }
import ./rules/puzzle { fits }
import ./rules/sheet { Sheet }
import ./rules/sheet_id { last_number }
import ./rules/slips { Slip }

pub type Mood = fretful | alarmed | hopeful | delighted
pub data Remark { mood: Mood, text: Text }

pub fn about_refusal(sheet: Sheet, refusal: Refusal) -> Remark {
  text = match refusal {
    :printed_page => "Ow! That number is printed on me. It won’t come off."
    :printed_way => "That hat is printed on me. It won’t turn."
    :printed_elsewhere(page) => "Page {page} is already printed on me, and I only have one."
    :no_such_page(page) => "I have no page {page}. Mine go from 1 to {sheet.format().page_count()}."
    :no_such_sheet => "I have no such sheet. Mine are numbered from 1 to {last_number}."
  }

  Remark { mood: :alarmed, text }
}

pub fn about_slip(sheet: Sheet, slip: Slip) -> Remark {
  (here, there) = (called(sheet, slip.panel), called(sheet, slip.other))
  text = match slip.rule {
    :heads => "I feel dizzy. Each of my rows stands one way, and the next the other, so {name(sheet, slip.panel)} is the wrong way up. Turn it!"
    :leaf => "Eek! {upper_first(here)} is back to back with {there}. A leaf holds 1 and 2, or 3 and 4, and so on."
    :stitches => "Ouch! {upper_first(here)} is stitched to {there}. Stitched pages must add up to {sheet.format().page_count() + 1}."
    :odd_on_right => "{upper_first(here)} can’t go there. With its hat on top, an odd page lies right of the stitches, and an even one left."
    :seals => "Oh no. {upper_first(here)} shares a seal with {there}. They must face each other, as 2 and 3 do, or 4 and 5."
  }

  Remark { mood: :alarmed, text }
}

pub fn about_hint(sheet: Sheet, hint: Hint) -> Remark {
  text = match hint {
    :mistake(panel) => "Something on {name(sheet, panel)} isn’t how I remember it."
    :page(tie) => {
      (here, there) = (upper_first(name(sheet, tie.to)), called(sheet, tie.from))
      match tie.link {
        :back_to_back =>
          "{here} meets {there} back to back. They’re one leaf, as 1 and 2 are, or 3 and 4."
        :stitched => "{here} meets {there} at the stitches, so the two add up to {sheet.format().page_count() + 1}."
        :sealed(seal) => "{here} shares a seal with {there}, the {seal.name}. They face each other, as 2 and 3 do, or 4 and 5."
        :pressed(fold) => "Fold {fold} presses {name(sheet, tie.to)} against {there}. They face each other, as 2 and 3 do, or 4 and 5."
      }
    }
    :fold(next, a, b) => {
      pages = "{upper_first(called(sheet, a))} and {called(sheet, b)} must meet next"
      if next == :turn_over {
        "{pages}, and they’re underneath. Turn me over."
      } else {
        "{pages}. Which fold brings them together?"
      }
    }
    :unfold => "No folds from here will make me. Unfold me a little, and try another way."
    :ink_in => "Those are my folds! Now my pages only need inking in."
  }

  Remark { mood: :hopeful, text }
}

// Nothing is pencilled while the ink clashes, so any clash here is a fold's.
pub fn about_pencilled(sheet: Sheet, last: Inference, clash: Clash?) -> Remark {
  reason = reasoning(sheet, last, none)
  if clash?.culprit is some(:fold(number)) {
    Remark { mood: :fretful, text: "{reason}. But fold {number} clashes." }
  } else {
    Remark { mood: :hopeful, text: "{reason}." }
  }
}

pub fn about_clash(sheet: Sheet, clash: Clash) -> Remark {
  blamed = clash.culprit
  how = match clash.trouble {
    :two_pages(last, other) => "{reasoning(sheet, last, blamed)}, but it also has to be {other}"
    :two_panels(last, other) =>
      "{reasoning(sheet, last, blamed)}, but that has to be on {name(sheet, other)}"
    :faces_cover(last) => "{premise(sheet, last, blamed)}, but my {if last.known == 1 { "first" } else { "last" }} page can’t face another"
    :stray_seal(seal, tie) => "It presses the {seal.name} seal on {name(sheet, tie.from)} against {name(sheet, tie.to)}, and not against its twin"
  }

  culprit = if blamed is :fold(number) { "Fold {number}" } else { "The ink" }
  Remark { mood: :alarmed, text: "{culprit} clashes! {how}." }
}

fn reasoning(sheet: Sheet, last: Inference, blamed: Culprit?) -> Text {
  "{premise(sheet, last, blamed)}, so it would be {last.page}"
}

// A fold that has just been blamed for a clash is called "It".
fn premise(sheet: Sheet, last: Inference, blamed: Culprit?) -> Text {
  (here, there) = (name(sheet, last.tie.to), "page {last.known}")
  match last.tie.link {
    :back_to_back => "{upper_first(here)} is back to back with {there}"
    :stitched => "{upper_first(here)} is stitched to {there}"
    :sealed(seal) => "{upper_first(here)} shares the {seal.name} seal with {there}"
    :pressed(fold) if blamed == :fold(fold) => "It presses {here} against {there}"
    :pressed(fold) => "Fold {fold} presses {here} against {there}"
  }
}

pub fn about_flaw(flaw: Flaw) -> Remark? {
  text = match flaw {
    :still_open => return none
    :spine_at_head =>
      "I’m a book, not a calendar! My last fold is my spine, so it has to run along the stitches."
    :loose_leaves => "Some of my leaves aren’t caught in the spine. They’d fall out when I’m trimmed! Unfold me, please."
  }

  Remark { mood: :alarmed, text }
}

// About the first fold that presses together panels that don't belong together.
pub fn about_folds(sheet: Sheet, folds: [Fold]) -> Remark? {
  for fold in folds {
    meeting = meetings_of(sheet, fold.pairs).first_where(it => it.fit == :wrong) else continue
    text = "Mmf! Fold {fold.number} presses {called(sheet, meeting.a)} against {called(sheet, meeting.b)}, and those can’t be facing pages."
    return Remark { mood: :alarmed, text }
  }

  none
}

pub fn about_reading(sheet: Sheet, book: Book) -> Remark {
  for page in 1..=book.format.page_count() {
    if sheet.contradicts(book, book.panel_of(page)) {
      return Remark {
        mood: :alarmed,
        text: "I’m shut, but I’m all in a muddle. {where_page_falls(sheet, book, page)}.",
      }
    }
  }

  if not fits(book, sheet.puzzle.clues) {
    return Remark { mood: :alarmed, text: "I’m shut, but a pair of my seals isn’t face to face." }
  }

  Remark {
    mood: :hopeful,
    text: "Oh, that feels familiar! The folding table shows where each page falls. Write them in, and see.",
  }
}

pub fn where_page_falls(sheet: Sheet, book: Book, page: Int) -> Text {
  panel = book.panel_of(page)
  found = match (sheet.page_on(panel), sheet.way_of(panel)) {
    (some(other), _) if other != page => "says {other}"
    (_, some(way)) if way != book.way_of(panel.leaf) => "is the wrong way up"
    (none, _) => "is blank"
    else => "is right"
  }

  "Page {page} falls on {name(sheet, panel)}, which {found}"
}

pub fn about_binding(book: Book) -> Remark {
  Remark {
    mood: :delighted,
    text: "I’m me again! All {book.format.page_count()} pages, in order and the right way up. Have a read, or print me and fold me for real.",
  }
}

pub fn about_progress(sheet: Sheet, is_untouched: Bool) -> Remark {
  blanks = sheet.blank_count()
  if is_untouched {
    Remark { mood: :fretful, text: opening(sheet) }
  } else if blanks > 0 {
    Remark {
      mood: :fretful,
      text: "Still {blanks.with_noun("page", "pages")} missing. When my rules run dry, try some folds and see which panels meet.",
    }
  } else {
    Remark {
      mood: :hopeful,
      text: "Every page has a place! Now fold me, so that each even page meets the next odd one. If no folds will do that, some pages are misplaced.",
    }
  }
}

fn opening(sheet: Sheet) -> Text {
  match sheet.format() {
    :quarto => "Oh dear. I sneezed, came unfolded, and my page numbers hid. Will you write them back in? Choose a panel, then a number. Try the back of page {sheet.puzzle.first_printed().1}."
    :sexto => "Three rows this time. Was I folded like a letter, or pleated like a fan? I can’t bear to look."
    :octavo => "Sixteen pages, and two lines of stitches. Please be gentle. I crease easily."
    :duodecimo => "Twenty-four pages! Somebody said “boo”, and I just came apart."
    :sextodecimo => "All thirty-two, out in the open where anyone could read them. I may faint."
  }
}

pub fn name_of_move(move: Move) -> Text {
  :fold(edge, depth) = move else return "Turn over"
  unit = if edge.is_side() { "column" } else { "row" }
  direction = match edge {
    :top => "down"
    :bottom => "up"
    else => "over"
  }

  "Fold the {edge.name} {if depth == 1 { unit } else { "{depth} {unit}s" }} {direction}"
}

fn name(sheet: Sheet, panel: Panel) -> Text { sheet.format().name_of(panel) }

// A panel is called by its page if it has one.
fn called(sheet: Sheet, panel: Panel) -> Text {
  if sheet.page_on(panel) is some(page) { "page {page}" } else { name(sheet, panel) }
}

fn upper_first(text: Str) -> Text { text[..1].upper_ascii() + text[1..] }
