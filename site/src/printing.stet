// Opening the print dialog, and whether the paper leaves out the player's work.

// The browser prints whatever the page holds, so this lasts from Print the puzzle until its dialog
// has closed.
pub var is_as_dealt = false

pub action open_dialog(as_dealt: Bool) {
  restart if running

  @is_as_dealt = as_dealt
  await next_draw()

  // On a computer, the dialog may have come and gone by the time that `print` returns.
  wait_for_dialog()
  Window.print()
}

action wait_for_dialog() {
  restart if running

  await Window.wait_for(["afterprint"])
  @is_as_dealt = false
}
