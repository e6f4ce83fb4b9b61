// The places where a sheet breaks a rule that holds in every book. None of this looks at the
// answer, so a sheet with no slips may still be wrong.
import ./book { are_facing, page_behind }
import ./paper { Panel }
import ./sheet { Sheet }

pub type Rule = heads | leaf | stitches | odd_on_right | seals

// `other` is the panel that `panel` is at odds with.
pub data Slip { rule: Rule, panel: Panel, other: Panel }

// Only what the player wrote is ever blamed.
pub fn slips_on(sheet: Sheet) -> List<Slip> {
  claim every slip in result { not sheet.is_printed(slip.panel) }

  // A page that the player wrote is marked for its leaf just when the one behind it isn't its pair.
  claim every panel: Panel {
    result.has(Slip { rule: :leaf, panel, other: panel.behind() })
      == (not sheet.is_printed(panel) and has_broken_leaf(sheet, panel))
  }

  sheet.format().panels().flat_map(panel => slips_at(sheet, panel))
}

fn slips_at(sheet: Sheet, panel: Panel) -> List<Slip> {
  claim every slip: Slip {
    result.has(slip)
      == (slip.panel == panel and at_odds_with(sheet, slip.rule, panel) == slip.other)
  }

  Rule.all.filter_map(rule => Slip { rule, panel, other: try at_odds_with(sheet, rule, panel) })
}

// Both sides are filled, and they aren't 1 and 2, or 3 and 4, and so on.
spec fn has_broken_leaf(sheet: Sheet, panel: Panel) -> Bool {
  sheet.page_on(panel) is some(a)
    and sheet.page_on(panel.behind()) is some(b)
    and (a + 1) / 2 != (b + 1) / 2
}

fn at_odds_with(sheet: Sheet, rule: Rule, panel: Panel) -> Panel? {
  claim if sheet.is_printed(panel) { result is none }
  claim if rule == :leaf and not sheet.is_printed(panel) {
    result == if has_broken_leaf(sheet, panel) { some(panel.behind()) } else { none }
  }

  if sheet.is_printed(panel) { return none }
  if rule == :heads { return contrary_hat(sheet, panel) }
  page = try sheet.page_on(panel)
  other = try match rule {
    :leaf => some(panel.behind())
    :seals => sheet.puzzle.facing_partner(panel)
    else => some(panel.stitched_to())
  }

  is_kept = match rule {
    :leaf => try sheet.page_on(other) == page_behind(page)
    :stitches => try sheet.page_on(other) + page == sheet.format().page_count() + 1
    :seals => are_facing(try sheet.page_on(other), page)
    else => contrary_hat(sheet, panel) is not none or is_right_hand(sheet, panel) == (page % 2 == 1)
  }

  if is_kept { none } else { other }
}

// Whether a reader who holds this panel the right way up finds its stitches on the left.
fn is_right_hand(sheet: Sheet, panel: Panel) -> Bool {
  (sheet.format().column_of(panel) % 2 == 1) == (sheet.way_of(panel) == :upright)
}

// The printed hat that `way_by_hats` goes by, if it shows that this panel is the wrong way up.
fn contrary_hat(sheet: Sheet, panel: Panel) -> Panel? {
  way = try sheet.way_of(panel)
  hat = try sheet.puzzle.first_hat()
  if way == hat.way_for(panel) { none } else { hat.panel }
}
