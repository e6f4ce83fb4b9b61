// A value that's kept with the situation that it was about. It's out of sight as soon as that
// changes, whichever tab changes it, so nothing has to remember to clear it.
pub data Stamped<Situation, T> { situation: Situation, value: T }

pub fn Stamped.as_of<Situation: Equal, T: Copy>(self, now: Situation) -> T? {
  if @situation == now { @value } else { none }
}

expect Stamped { situation: 1, value: 7 }.as_of(1) == 7
expect Stamped { situation: 1, value: 7 }.as_of(2) is none
