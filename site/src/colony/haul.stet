// How one load's journey is going.
import ../rules/roster { Roster, Ticks }
import ../rules/yard { Load }
import ./motion { Motion }

// `is_held`, `crew` and `leaders` are counted from the roster at each tick. Once a scout has found
// the load, the whole colony can follow the scent to it.
pub data Haul {
  age: Ticks = 0,
  motion: Motion = Motion {},
  is_held: List<Bool>,
  crew: Size = 0,
  leaders: Size = 0,
  is_found: Bool = false,
}

pub fn Haul.new(load: Load) -> Haul {
  Haul { is_held: List.filled(load.shape.handles.size, false) }
}

pub fn Haul.count_crew(edit self, load: Load, roster: Roster) {
  @is_held.fill(false)
  (@crew, @leaders) = (0, 0)
  for entry in roster.holds {
    if entry is some(hold) and hold.grip.load == load.id {
      @is_held[hold.grip.place] = true
      @crew += 1
      if hold.memory > 0 { @leaders += 1 }
    }
  }

  if @crew > 0 { @is_found = true }
}
