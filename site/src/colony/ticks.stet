// The world moves in ticks that are all the same length.
import ../rules/roster { Ticks }

pub const ticks_a_second = 60
pub const tick_seconds = 1.0 / 60.0

pub fn ticks_in(seconds: F32) -> Ticks {
  (seconds * ticks_a_second).round().to_int_clamped().to_size_clamped()
}

pub fn in_seconds(ticks: Ticks) -> Text { "{(F64(ticks) / ticks_a_second).to_fixed(1)} s" }
