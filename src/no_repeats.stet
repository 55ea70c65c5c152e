// Keeps track of which repeats get only their last pass.
import ./song { Jump }

// `until` is the offset of the furthest jump whose `no-repeats` lasts, since any nearer one covers
// less and ends sooner. It's 0 if none lasts, since nothing is written before that.
pub data NoRepeats { until: Size }

pub const not_in_force = NoRepeats { until: 0 }

pub fn NoRepeats.covers(self, offset: Size) -> Bool { offset < @until }

// Returns what's left once the player is at this offset. It's over at its jump, or past it.
pub fn NoRepeats.left_at(self, offset: Size) -> NoRepeats {
  if @covers(offset) { self } else { not_in_force }
}

// Returns what the player sets off with by taking this jump.
pub fn NoRepeats.after_taking(self, jump: Jump) -> NoRepeats {
  if @covers(jump.offset) { return self }
  if jump.has_no_repeats { NoRepeats { until: jump.offset } } else { not_in_force }
}
