// The ants on one load, as they were last counted. The roster has the last word on who holds what.
import shading { Vec2, mix }
import ../rules/roster { LoadId, Roster }
import ./motion { Tug }

// A crew is arguing while it wastes more than this share of its effort.
const most_discord = 0.42

pub type Crew {
  // There's an entry for each grip.
  pub readonly is_held: List<Bool>,
  pub readonly size: Size = 0,

  // These are the carriers that still remember the way.
  pub readonly leaders: Size = 0,

  // Once any ant has taken hold, the whole colony can follow the scent to the load.
  pub readonly has_found_load: Bool = false,

  // The share of the crew's effort that has lately been spent against each other.
  discord: F32 = 0,
}

pub fn Crew.new(grips: Size) -> Crew { Crew { is_held: List.filled(grips, false) } }

pub fn Crew.recount(edit self, load: LoadId, roster: Roster) {
  @is_held.fill(false)
  (@size, @leaders) = (0, 0)
  for entry in roster.holds {
    if entry is some(hold) and hold.grip.load == load {
      @is_held[hold.grip.place] = true
      @size += 1
      if hold.memory > 0 { @leaders += 1 }
    }
  }

  if @size > 0 { @has_found_load = true }
}

pub fn Crew.note_effort(edit self, tugs: [Tug]) {
  var net = Vec2.zero()
  for tug in tugs { net += tug.force }
  effort = tugs.sum(tug => tug.force.length())
  @discord = mix(@discord, (effort - net.length()) / max(effort, 1), 0.05)
}

pub fn Crew.is_divided(self) -> Bool { @discord > most_discord }
