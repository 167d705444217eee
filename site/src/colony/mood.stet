// How a load's crew is doing. It gives the chalk its color, and a journey its five times.

// A crew that's `waiting` is too small to move its load, and one that's `lost` goes by feel.
pub type Mood = waiting | led | lost | arguing | discovering

// The mood of a crew that's large enough.
pub table at_work(is_elated: Bool, is_divided: Bool, has_leader: Bool) -> Mood {
  true | _    | _    => :discovering
  _    | true | _    => :arguing
  _    | _    | true => :led
  _    | _    | _    => :lost
}
