// Opening the print dialog, and whether the paper leaves out the player's work.

// The browser prints whatever the page holds, so this lasts from Print the puzzle until its dialog
// has closed.
pub var is_as_dealt = false

pub fn print_puzzle() {
  @is_as_dealt = true
  open_dialog()
}

pub fn print_booklet() {
  @is_as_dealt = false
  open_dialog()
}

action open_dialog() {
  restart if running

  await next_draw()

  // On a computer, the dialog may have come and gone by the time that `print` returns.
  wait_for_dialog()
  Window.print()
}

action wait_for_dialog() {
  restart if running

  await Window.wait_for(["afterprint"])

  // A phone may send that while its dialog is still open, and lay the paper out again later. That
  // would give the answer away, so this waits until the player is back.
  if Window.matches_media("(pointer: coarse)") { await Window.wait_for(["focus"]) }
  forget_dialog()
}

// A press on the page also shows that the dialog has gone, even if the browser never said so.
pub fn forget_dialog() { @is_as_dealt = false }
