// A journey that's being watched. It has its own copy of the journey and its own clock, and no way
// to reach the world.
import shading { Vec2 }
import ../rules/roster { Ticks }
import ./journey { Journey, snapshot_spacing }
import ./pace { Pace }
import ./snapshot { Snapshot }
import ./ticks { tick_seconds, ticks_a_second }
import ./trail { Trail }

// Its moments are the journey's snapshots, and then `last`. `shown` counts them from 0, and
// `unspent` is the seconds for which that one has been playing.
pub type Replay {
  pub readonly journey: Journey,
  last: Frozen<Snapshot>,
  pub readonly shown: Size,
  pub readonly pace: Pace = Pace { is_paused: true },
  unspent: F64 = 0,
}
  claim @shown <= @last_moment()
  // Watching doesn't change what's watched.
  claim every method {
    identical(@journey, old @journey) and identical(@last, old @last)
  }

// It opens paused, at its last moment.
pub fn Replay.new(take journey: Journey, take last: Frozen<Snapshot>) -> Replay {
  shown = journey.snapshots.size
  Replay { journey, last, shown }
}

pub fn Replay.last_moment(self) -> Size { @journey.snapshots.size }

pub fn Replay.age_at(self, moment: Size) -> Ticks { min(moment * snapshot_spacing, @journey.age) }

// The moments run from the journey's first to its last, at most a quarter of a second apart.
pub proof fn moments_leave_no_gap(replay: Replay, moment: Size) {
  require moment < replay.last_moment()
  claim replay.age_at(0) == 0 and replay.age_at(replay.last_moment()) == replay.journey.age
  claim 0 <= replay.age_at(moment + 1) - replay.age_at(moment) <= ticks_a_second / 4
}

pub fn Replay.age(self) -> Ticks { @age_at(@shown) }

// Nothing is made up between two moments, so the cracker is only shown where it really was.
pub fn Replay.snapshot(self) -> read Snapshot {
  claim identical(result, @last.value)
    or any kept in @journey.snapshots { identical(result, kept.value) }

  if @shown < @last_moment() { @journey.snapshots[@shown].value } else { @last.value }
}

pub fn Replay.chalk(self) -> Trail {
  whole = @journey.chalk
  Trail { shape: whole.shape, marks: whole.marks.filter(mark => mark.made <= @age()) }
}

// The corners of a box that has the cracker in it at every moment.
pub fn Replay.corners(self) -> (Vec2, Vec2) {
  var least = @last.pose.center, most = @last.pose.center
  for seen in @journey.snapshots {
    (least, most) = (least.min(seen.pose.center), most.max(seen.pose.center))
  }

  (least - @last.shape.reach, most + @last.shape.reach)
}

pub fn Replay.seek(edit self, moment: Size) {
  require moment <= @last_moment()

  (@shown, @unspent) = (moment, 0)
}

// Play at the end starts it over.
pub fn Replay.set_pace(edit self, pace: Pace) {
  if @pace.is_paused and not pace.is_paused and @age() == @journey.age { @seek(0) }
  @pace = pace
}

// It pauses when it comes to the end.
pub fn Replay.advance(edit self, seconds: F64) {
  if @pace.is_paused { return }

  @unspent += seconds
  while @shown < @last_moment() {
    gap = F64(@age_at(@shown + 1) - @age()) * tick_seconds
    if @unspent < gap { return }
    @unspent -= gap
    @shown += 1
  }

  @pace.is_paused = true
}
