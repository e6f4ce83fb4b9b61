// Keeps the shelf in the browser, and holds on to whatever there's no room for.
import json
import storage
import ./rules/merging { merged }
import ./rules/shelf { Shelf }
import ./undoing

const slot_key = "loose-sheets"

// The first release's save stands in until there's a new one. That has another key, since a tab
// which still has the first release would save over every sheet that it doesn't know of.
live old_save = storage.slot("loose-sheet", Shelf {})

live slot =
  storage.slot(slot_key, @old_save.value, on.outside_change: undoing.forget_overtaken(@current))

// This includes any work that couldn't be saved.
pub live current: Shelf = @slot.value
pub live has_failed = @slot.has_failed

// What the browser had when the latest save failed. Whatever differs from it is unsaved work.
var base = Shelf {}

// Makes a change to the newest shelf, and saves it along with any work that's waiting.
pub fn change<R: Owned>(make_change: pure fn(edit Shelf) -> R) -> R {
  if not @has_failed {
    outcome = @slot.change(make_change)
    if @has_failed { @base = stored() else @old_save.value }
    return outcome
  }

  // A slot that has failed stops hearing other tabs, and its `change` won't save again if one of
  // them has. If the save has been wiped to make room, there's no other work to give way to.
  newest = stored() else copy @base
  var next = merged(newest, @base, @current)
  outcome = make_change(edit next)
  @slot.set(next)
  @base = newest
  undoing.forget_overtaken(@current)
  outcome
}

fn stored() -> Shelf? { json.try_decode<Shelf>(try Storage.get(:local, slot_key)) }
