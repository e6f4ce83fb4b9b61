// Puts work that a tab couldn't save together with what other tabs have saved since.
import ./paper { Format }
import ./sheet_id { SheetId }
import ./shelf { Shelf }

// The newest save, with what a tab has done since `base` and couldn't save. `own` is that tab's
// shelf. Where both have changed the same thing, the save wins.
pub fn merged(newest: Shelf, base: Shelf, own: Shelf) -> Shelf {
  // Nothing that another tab saved is spoiled, and no other work of this tab's is lost.
  claim every id: SheetId {
    result.work_on(id)
      == if newest.work_on(id) != base.work_on(id) { newest.work_on(id) } else { own.work_on(id) }
  }

  claim every size: Format {
    result.ever_bound.has(size) == (newest.ever_bound.has(size) or own.ever_bound.has(size))
  }

  // The player stays on the sheet that they're looking at.
  claim result.open_sheet() == own.open_sheet()

  var shelf = Shelf {
    ..newest,
    ever_bound: newest.ever_bound + own.ever_bound.filter(size => not newest.ever_bound.has(size)),
    soaks_through: newer(newest.soaks_through, base.soaks_through, own.soaks_through),
    shows_pencil: newer(newest.shows_pencil, base.shows_pencil, own.shows_pencil),
  }

  for size, number in own.last_open {
    if newest.open_in(size) == base.open_in(size) { shelf.last_open[size] = number }
  }

  // A sheet that the tab started over is in `base` alone.
  begun = base.works.keys() + own.works.keys()
  for at, id in begun {
    invariant every it: SheetId {
      shelf.work_on(it)
        == if begun[..at].has(it) and newest.work_on(it) == base.work_on(it) {
          own.work_on(it)
        } else {
          newest.work_on(it)
        }
    }

    if newest.work_on(id) == base.work_on(id) { shelf.set_work(id, own.work_on(id)) }
  }

  shelf.open(own.open_sheet())
  shelf
}

fn newer<T: Equal + Copy>(saved: T, base: T, own: T) -> T {
  if saved == base { own } else { saved }
}
