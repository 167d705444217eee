// How one load's journey is going.
import shading { Vec2, mix }
import ../rules/roster { Roster, Ticks }
import ../rules/yard { Load, Obstacle }
import ./motion { Motion, Tug }
import ./progress { Progress }
import ./ticks { ticks_a_second }

pub const fall_length = ticks_a_second * 2 / 5

// Progress that comes after this long without any is a discovery.
const long_stall = 7 * ticks_a_second

pub type Mood = waiting | led | lost | arguing | discovering

pub data Haul {
  flavor: Int,
  falling: Ticks = fall_length,
  motion: Motion = Motion {},
  mood: Mood = :waiting,

  // These are counted from the roster at each tick.
  is_held: List<Bool>,
  crew: Size = 0,
  leaders: Size = 0,

  // Once a scout has found the load, the whole colony can follow the scent to it.
  is_found: Bool = false,

  // The share of the crew's effort that has lately been spent against each other.
  discord: F32 = 0,

  // How near home the load has been, and how long the crew has failed to better that.
  progress: Progress = Progress(),
  stalled: Ticks = 0,
  elation: Ticks = 0,
}

pub fn Haul.new(load: Load) -> Haul {
  Haul { flavor: load.id, is_held: List.filled(load.shape.handles.size, false) }
}

pub fn Haul.note_effort(edit self, tugs: [Tug], moved: Motion) {
  var net = Vec2.zero()
  for tug in tugs { net += tug.force }
  effort = tugs.sum(tug => tug.force.length())
  @discord = mix(@discord, (effort - net.length()) / max(effort, 1), 0.05)
  @motion = moved
}

// One tick passes. This is the viewer's knowledge of the crew, and doesn't steer it.
pub fn Haul.review(
  edit self,
  load: Load,
  roster: Roster,
  walk_home: F32?,
  obstacles: Frozen<List<Obstacle>>,
) {
  @falling = max(@falling - 1, 0)
  @count_crew(load, roster)
  if @crew < load.shape.quorum {
    @mood = :waiting
    return
  }

  @note_progress(walk_home, obstacles)
  @mood = mood_of(@elation > 0, @discord > 0.42, @leaders > 0)
}

table mood_of(is_elated: Bool, is_divided: Bool, has_leader: Bool) -> Mood {
  true | _    | _    => :discovering
  _    | true | _    => :arguing
  _    | _    | true => :led
  _    | _    | _    => :lost
}

fn Haul.count_crew(edit self, load: Load, roster: Roster) {
  @is_held.fill(false)
  (@crew, @leaders) = (0, 0)
  for entry in roster.holds {
    if entry is some(hold) and hold.grip.load == load.id {
      @is_held[hold.grip.place] = true
      @crew += 1
      if hold.memory > 0 { @leaders += 1 }
    }
  }

  if @crew > 0 { @is_found = true }
}

fn Haul.note_progress(edit self, walk_home: F32?, obstacles: Frozen<List<Obstacle>>) {
  @elation = max(@elation - 1, 0)
  @stalled += 1
  if @progress.follow(walk_home, obstacles) {
    if @stalled > long_stall { @elation = 2 * ticks_a_second }
    @stalled = 0
  }
}
