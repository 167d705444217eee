// The record of one cracker, from when it appears until it's gone. Nothing here steers the world.
import shading { Vec2 }
import ../bakery/shape { Pose }
import ../rules/roster { LoadId, Ticks }
import ./mood { Mood }
import ./snapshot { Snapshot }
import ./ticks { ticks_a_second }
import ./trail { Mark, Trail }

pub const snapshot_spacing = ticks_a_second / 5

// Loads are counted from 0 as they appear, and their journeys from 1.
pub fn number_of(load: LoadId) -> Int { load + 1 }
pub fn load_of(number: Int) -> LoadId { number - 1 }

pub type Origin = fresh | half_of(Int) | again_of(Int)
pub type Outcome = home | gnawed | eaten | erased

pub data Ending { outcome: Outcome, last: Frozen<Snapshot> }

// The Memory settings under which time has passed, in seconds.
pub data MemoryRange { lowest: F32, highest: F32 }

// Its times count from its own beginning, and `traveled` is in millimeters. The snapshots are
// frozen so that adding one doesn't copy the others.
pub type Journey {
  pub readonly number: Int,
  pub readonly origin: Origin,
  pub readonly flavor: Int,
  pub readonly age: Ticks = 0,
  pub readonly traveled: F64 = 0,
  pub readonly memory: MemoryRange? = none,
  pub readonly snapshots: List<Frozen<Snapshot>>,
  pub readonly chalk: Trail,
  pub readonly ending: Ending? = none,
  spent: [Ticks; 5] = [0; 5],
  center: Vec2,
}
  // There's a snapshot from its first moment, and one from each fifth of a second since.
  claim @snapshots.size == @age / snapshot_spacing + 1
  // The five times add up to the whole.
  claim @spent_while(:led)
      + @spent_while(:lost)
      + @spent_while(:arguing)
      + @spent_while(:discovering)
      + @spent_while(:waiting)
    == @age
  // Nothing changes it once it has ended, and until then its snapshots are only added to.
  claim every method { old @ending is none or identical(self, old self) }
  claim every method {
    identical(@snapshots[..old @snapshots.size], old @snapshots[..])
  }

pub fn Journey.new(number: Int, origin: Origin, flavor: Int, take first: Snapshot) -> Journey {
  (chalk, center) = (Trail { shape: first.shape }, first.pose.center)
  Journey { number, origin, flavor, snapshots: [Frozen.of(first)], chalk, center }
}

pub fn Journey.first(self) -> read Snapshot { @snapshots[0].value }

pub fn Journey.spent_while(self, mood: Mood) -> Ticks { @spent[Int(mood)] }

// One tick has passed. `look` is only called when a snapshot is due.
pub fn Journey.follow(
  edit self,
  pose: Pose,
  mood: Mood,
  memory_seconds: F32,
  look: fn() -> Snapshot,
) {
  require @ending is none
  claim @age == old @age + 1 and @spent_while(mood) == old @spent_while(mood) + 1

  @age += 1
  @spent[Int(mood)] += 1
  @traveled += F64((pose.center - @center).length())
  @center = pose.center
  @memory = MemoryRange {
    lowest: min(memory_seconds, @memory?.lowest else memory_seconds),
    highest: max(memory_seconds, @memory?.highest else memory_seconds),
  }

  @chalk.follow(Mark { pose, mood, made: @age })
  if @age % snapshot_spacing == 0 { @snapshots.push(Frozen.of(look())) }
}

pub fn Journey.end(edit self, outcome: Outcome, take last: Snapshot) {
  require @ending is none

  @ending = Ending { outcome, last: Frozen.of(last) }
}
