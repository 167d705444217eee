// One ant's body, and how it walks.
import shading { Vec2, direction, sin, smoothstep }
import ../bakery/shape { Handle }
import ../rules/roster { Ticks }
import ./field { Field, room_for_an_ant }
import ./slab
import ./ticks { tick_seconds, ticks_a_second, ticks_in }

// In millimeters a second.
const walking_speed = 24

// An ant that has scrabbled at an obstacle for this long, and got nowhere, turns back and retreats.
const longest_scrabble = ticks_a_second
const retreat_length = ticks_a_second / 2

// An ant that's roaming has just left a load, and is getting its bearings back. One that's
// answering follows the scent to a load, and one that's delivering has a morsel in its jaws.
pub type Errand = indoors | scouting | answering | roaming | homing | delivering

// The ant moves on to another errand, or lets go of its grip, when its `patience` runs out.
// `quirk` is from 0 to 1, and keeps ants from acting alike. `walked` drives the legs.
pub type Ant {
  pub readonly at: Vec2,
  pub heading: Vec2,
  pub quirk: F32,
  pub errand: Errand = :indoors,
  pub patience: Ticks = 0,
  pub lean: Vec2 = Vec2.zero(),
  pub walked: F32 = 0,

  // Where it last made headway, and how long it has been up against an obstacle since.
  last_reached: Vec2 = slab.nest,
  scrabbled: Ticks = 0,
  retreating: Ticks = 0,
}
  // No ant ever leaves the slab.
  claim slab.has(@at)

// It starts out in the nest.
pub fn Ant.new(heading: Vec2, quirk: F32) -> Ant { Ant { at: slab.nest, heading, quirk } }

pub fn Ant.begin(edit self, errand: Errand, seconds: F32) {
  (@errand, @patience) = (errand, ticks_in(seconds))
}

// A number from about -1 to 1 that wanders smoothly, and differently for each ant.
pub fn Ant.whim(self, time: F32) -> F32 {
  sin(time * (1.1 + @quirk) + @quirk * 400) * 0.6 + sin(time * (3.7 - @quirk) + @quirk * 900) * 0.4
}

// Gives way to a nudge, turns toward `wish` with a wobble, and takes a step that stays out of the
// obstacles.
pub fn Ant.walk(edit self, wish: Vec2, nudge: Vec2, room: Field, time: F32) {
  start = @at
  @shift_to(@at + nudge)
  away = room.uphill(@at) * (smoothstep(3, 0.5, room.at(@at)) * 1.3)
  wanted = if @retreating > 0 {
    @heading + away / 2
  } else {
    wish.rotate(direction(@whim(time * 1.6) * 0.55)) + away
  }

  @turn_toward(wanted, 0.12)

  // A scout goes in fits and starts, and any ant slows down for a sharp turn.
  dawdle = if @errand == :scouting {
    smoothstep(-0.7, -0.3, @whim(time * 0.8 + 9)) * 0.8
  } else {
    1
  }

  caution = 0.6 + 0.4 * @heading.dot(wanted.normalize_or_zero())
  @step_to(
    @at + @heading * (walking_speed * (0.8 + @quirk * 0.4) * dawdle * caution * tick_seconds)
  )

  // The way back may be tighter than the spot where it's wedged, so in retreat it squeezes.
  berth: F32 = if @retreating > 0 { room_for_an_ant / 4 } else { room_for_an_ant }
  @shift_to(@at + room.uphill(@at) * (berth - room.at(@at)).clamp(0, 1))

  // In a crevice, the way out of one obstacle may lead into another.
  if room.at(@at) < 0 and room.at(@at) < room.at(start) { @at = start }
  @turn_back_if_wedged(room)
}

// In a wedge, each side turns an ant toward the other, so by steering alone it would never leave.
fn Ant.turn_back_if_wedged(edit self, room: Field) {
  @retreating = max(@retreating - 1, 0)
  if (@at - @last_reached).length() > 2 { (@last_reached, @scrabbled) = (@at, 0) }
  if room.at(@at) < 1.5 { @scrabbled += 1 }
  if @scrabbled > longest_scrabble {
    (@heading, @scrabbled, @retreating) = (room.most_open_way(@at), 0, retreat_length)
  }
}

// Keeps its jaws on the handle as the load moves. Its body swings out the way that it pulls, and
// away from any wall that would pinch it.
pub fn Ant.keep_hold(edit self, handle: Handle, pull: Vec2, room: Field) {
  pinch = room.uphill(@at) * smoothstep(2, -1, room.at(@at))
  @turn_toward(-(handle.outward + pull / (1 + pull.length()) + pinch), 0.1)
  @step_to(@at.mix(handle.at - @heading * shape.arms_length, 0.4))
}

fn Ant.turn_toward(edit self, wanted: Vec2, share: F32) {
  angle = @heading.cross(wanted).atan2(@heading.dot(wanted))
  @heading = @heading.rotate(direction(angle * share)).normalize_or_zero()
}

// The legs repeat every few millimeters, so the count can wrap before it loses its precision.
fn Ant.step_to(edit self, to: Vec2) {
  @walked = shading.modulo(@walked + (to - @at).length(), 1200)
  @shift_to(to)
}

pub fn Ant.shift_to(edit self, to: Vec2) { @at = slab.nearest_place(to) }
