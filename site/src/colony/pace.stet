// Pause and Fast forward. The world has one pace, and a replay has its own.

pub data Pace { is_paused: Bool = false, is_hurried: Bool = false }

// How many of its own seconds pass in each real one, unless it's paused.
pub fn Pace.speed(self) -> F64 {
  if @is_hurried { 4 } else { 1 }
}

pub fn Pace.with_pause_toggled(self) -> Pace { Pace { ..self, is_paused: not @is_paused } }

pub fn Pace.with_hurry_toggled(self) -> Pace { Pace { ..self, is_hurried: not @is_hurried } }
