// Which ant holds which grip, and how long each carrier will go on remembering the way home.
import shading { Vec2 }

pub type AntId = Size
pub type LoadId = Int

// Time is counted in the world's steps.
pub type Ticks = Size

// `place` counts the grips around the rim of one load.
pub data Grip { load: LoadId, place: Size }

// `way_home` is private, so `recall` is the only way for the rest of the program to learn it.
pub type Hold { pub readonly grip: Grip, pub readonly memory: Ticks, way_home: Vec2 }

// The direction that the ant knew when it took hold, unless it has forgotten.
pub fn Hold.recall(self) -> Vec2? {
  claim (result is none) == (@memory == 0)
  claim if result is some(way) { identical(way, @way_home) }

  if @memory > 0 { @way_home } else { none }
}

// There's one entry for each ant, which is none while it walks free.
pub type Roster { pub readonly holds: List<Hold?> }
  // Each grip holds at most one ant.
  claim every ant in 0..@holds.size {
    every other in 0..@holds.size { ant == other or not share_a_grip(@holds[ant], @holds[other]) }
  }

spec fn share_a_grip(a: Hold?, b: Hold?) -> Bool {
  a is some(first) and b is some(second) and first.grip == second.grip
}

pub fn Roster.new(ants: Size) -> Roster {
  claim result.holds.size == ants and result.holds.all(hold => hold is none)

  Roster { holds: List.filled(ants, none) }
}

pub fn Roster.is_taken(self, grip: Grip) -> Bool {
  @holds.any(entry => entry is some(hold) and hold.grip == grip)
}

// How many of a load's first `grips` grips have an ant on them.
pub spec fn Roster.grips_taken(self, load: LoadId, grips: Size) -> Int {
  if grips == 0 { return 0 }
  @grips_taken(load, grips - 1) + Int(@is_taken(Grip { load, place: grips - 1 }))
}

// The ants on a load whose rim has `grips` grips. It's the number that you'd get by going around
// the rim, so no grip is counted twice, and none is counted that isn't there.
pub fn Roster.crew_size(self, load: LoadId, grips: Size) -> Size {
  claim result == @grips_taken(load, grips)

  proof ants_match_grips(self, load, grips)
  @holds.count(entry => is_on_rim(entry, load, grips))
}

fn is_on_rim(entry: Hold?, load: LoadId, grips: Size) -> Bool {
  entry is some(hold) and hold.grip.load == load and hold.grip.place < grips
}

// One more grip adds one more ant if it's taken, since no other ant can have it too.
proof fn ants_match_grips(roster: Roster, load: LoadId, grips: Size) {
  claim roster.holds.count(entry => is_on_rim(entry, load, grips))
    == roster.grips_taken(load, grips)

  if grips == 0 { return }
  ants_match_grips(roster, load, grips - 1)
}

// A free ant gets a grip if nobody has it. A carrier is refused, so it can't top up its memory.
pub fn Roster.take_hold(edit self, ant: AntId, grip: Grip, way_home: Vec2, memory: Ticks) -> Bool {
  require ant < @holds.size
  claim result == (old @holds[ant] is none and not old @is_taken(grip))
  claim @holds.size == old @holds.size
  claim if result {
    identical(@holds[ant], some(Hold { grip, memory, way_home }))
  }

  claim every other in 0..@holds.size {
    (result and other == ant) or identical(@holds[other], old @holds[other])
  }

  if @holds[ant] is not none or @is_taken(grip) { return false }
  @holds[ant] = Hold { grip, memory, way_home }
  true
}

pub fn Roster.let_go(edit self, ant: AntId) {
  require ant < @holds.size
  claim @holds.size == old @holds.size and @holds[ant] is none
  claim every other in 0..@holds.size {
    other == ant or identical(@holds[other], old @holds[other])
  }

  @holds[ant] = none
}

// One tick passes. Every memory that's left gets shorter, and nothing else changes.
pub fn Roster.fade_memories(edit self) {
  claim @holds.size == old @holds.size
  claim every ant in 0..@holds.size { is_a_tick_older(old @holds[ant], @holds[ant]) }

  for edit entry in @holds {
    if edit entry is some(hold) and hold.memory > 0 { hold.memory -= 1 }
  }
}

pub spec fn is_a_tick_older(before: Hold?, after: Hold?) -> Bool {
  earlier = before else return after is none
  later = after else return false
  later.memory == max(earlier.memory - 1, 0)
    and later.grip == earlier.grip
    and identical(later.way_home, earlier.way_home)
}
