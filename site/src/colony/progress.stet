// Whether a load is getting any nearer home, while the viewer changes the way there. Only a tick
// changes this, so it never hears of a stroke that's undone before any time has passed.
import ../rules/roster { Ticks }
import ../rules/yard { Obstacle }
import ./ticks { ticks_a_second }

// A crew makes progress when it betters its record by this many millimeters.
const step_of_progress = 12

// Until its first walk home is measured, a load counts as being this many millimeters away. So that
// walk betters its record. Or if a stroke has opened the way, that's a short cut like any other,
// and shifts the record from here down to the walk.
const far_off = 10_000

// Progress that comes after a long time without any is a discovery, and the crew is then elated.
const long_stall = 7 * ticks_a_second
const elation_length = 2 * ticks_a_second

// The walk home that a crew has to better, among these obstacles. `shifted` is the walk at its last
// progress, plus each detour and less each short cut since, so only travel brings the load nearer
// to that. But a crew that has strayed needn't make up for it if a short cut has given it its
// `shortest` walk yet.
data Record { obstacles: Frozen<List<Obstacle>>, shifted: F32 = far_off, shortest: F32 = far_off }

fn Record.is_bettered_by(self, walk: F32) -> Bool {
  walk < max(@shifted, @shortest) - step_of_progress
}

pub type Progress {
  // How long the crew has gone without progress, and how much longer it will be elated.
  pub readonly stalled: Ticks = 0,
  elation: Ticks = 0,

  // There's a record for each layout since the last progress, and the newest is last.
  records: List<Record> = [],
  last_walk: F32 = far_off,
  has_new_layout: Bool = false,
}

pub fn Progress.new() -> Progress { Progress {} }

pub fn Progress.is_elated(self) -> Bool { @elation > 0 }

// One tick has passed. `walk_home` is none if there's no way.
pub fn Progress.follow(edit self, walk_home: F32?, obstacles: Frozen<List<Obstacle>>) {
  // Neither a change to the walls and pebbles nor travel with no way home is ever progress.
  claim if old @records.last() is some(newest) and newest.obstacles != obstacles {
    @is_still_stalled(old self)
  }

  claim if walk_home is none { @is_still_stalled(old self) }

  @elation = max(@elation - 1, 0)
  @stalled += 1
  if @measure(walk_home, obstacles) {
    if @stalled > long_stall { @elation = elation_length }
    @stalled = 0
  }
}

spec fn Progress.is_still_stalled(self, a_tick_ago: Progress) -> Bool {
  @stalled == a_tick_ago.stalled + 1 and @elation <= a_tick_ago.elation
}

// Brings the records up to date, and returns whether the crew has made progress.
fn Progress.measure(edit self, walk_home: F32?, obstacles: Frozen<List<Obstacle>>) -> Bool {
  if @records.is_empty() { @records.push(Record { obstacles }) }
  if @newest().obstacles != obstacles { @has_new_layout = true }
  walk = walk_home else return false

  is_progress = not @has_new_layout and @newest().is_bettered_by(walk)
  if is_progress {
    @records = [Record { obstacles, shifted: walk, shortest: walk }]
  }

  if @has_new_layout { @records.push(@record_among(obstacles, walk)) }
  (@last_walk, @has_new_layout) = (walk, false)
  is_progress
}

fn Progress.newest(self) -> read Record { @records[@records.size - 1] }

// A layout that comes back, as by Undo, has the record that it had, unless the load was carried
// past that meanwhile. Otherwise a detour isn't held against the crew, and a short cut isn't
// progress until the crew takes it.
fn Progress.record_among(self, obstacles: Frozen<List<Obstacle>>, walk: F32) -> Record {
  if @records.last_where(record => record.obstacles == obstacles) is some(known)
      and not known.is_bettered_by(walk) {
    return known
  }

  shifted = @newest().shifted + (walk - @last_walk)
  Record { obstacles, shifted, shortest: min(@newest().shortest, walk) }
}
