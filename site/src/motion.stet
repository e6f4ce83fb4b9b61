// The fold that's being shown in motion. The game has already moved on, so this is only for show.
import ./rules/packet { Move, Packet }

// `packet` is the paper before the move. Unfolding plays the same move backward.
pub data Motion { serial: Int, packet: Packet, move: Move, is_reversed: Bool }

// This matches the animations in views/folding.css.
const duration = 650ms

pub var playing: Motion? = none
var serial = 0

pub fn follow(before: Packet, after: Packet) {
  if before != after { play(before, after) }
}

pub fn stop() {
  play.stop()
  @playing = none
}

action play(before: Packet, after: Packet) {
  restart if running

  @serial += 1
  @playing = none
  if Window.matches_media("(prefers-reduced-motion: reduce)") { return }
  if move_between(before, after) is some(move) {
    @playing = Motion { serial: @serial, packet: before, move, is_reversed: false }
  } else if move_between(after, before) is some(move) {
    @playing = Motion { serial: @serial, packet: after, move, is_reversed: true }
  }

  await sleep(duration)
  @playing = none
}

fn move_between(from: Packet, to: Packet) -> Move? {
  move = try to.moves.last()
  if from.after(move) == to { move } else { none }
}
