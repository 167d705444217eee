// A cracker's fall onto the slab. The yard keeps its place from the start, but no ant takes hold
// until it has landed.
import ../rules/roster { Ticks }
import ./ticks { ticks_a_second }

const fall_length = ticks_a_second * 2 / 5

pub type Fall { ticks_left: Ticks }

pub const from_overhead = Fall { ticks_left: fall_length }
pub const landed = Fall { ticks_left: 0 }

pub fn Fall.step(edit self) { @ticks_left = max(@ticks_left - 1, 0) }

pub fn Fall.is_over(self) -> Bool { @ticks_left == 0 }

// It's 1 at the start, and 0 on the slab.
pub fn Fall.height(self) -> F32 {
  fallen = 1 - F32(@ticks_left) / fall_length
  1 - fallen * fallen
}
