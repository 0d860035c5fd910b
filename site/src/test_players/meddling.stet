// What a player can do to spoil the apprentice's night. He only holds service or keeps hold of the
// tail for a moment, so the tests and slow/sell_out.stet use this to overdo those.
import math { tau }
import shading { direction, random }
import ../rules/grid { ticks_per_second }
import ../rules/night { Night }

// That's long enough for most of a line that's held to go home.
pub const meddling_ticks = 75 * ticks_per_second
const ticks_between_yanks = 90

pub table Meddling | holds: Bool | drags: Bool {
  hands_off        | false       | false
  hold             | true        | false
  drag             | false       | true
  hold_and_drag    | true        | true
}

// Call this after the apprentice has played, and before the night's step. It begins at the tick
// `from`, and yanks the tail every way, with no care for the buildings.
pub fn Meddling.play(self, edit night: Night, from: Int) {
  if self == :hands_off or not (from <= night.now <= from + meddling_ticks) { return }
  is_on = night.now < from + meddling_ticks
  night.serve_or_hold(not (is_on and @holds))
  if is_on and @drags {
    yank = direction(random(night.now / ticks_between_yanks) * tau) * 20
    night.pull_tail(night.tail().place() + yank)
  } else {
    night.let_go()
  }
}
