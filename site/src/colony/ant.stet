// One ant's body, and how it walks.
import shading { Vec2, direction, sin, smoothstep }
import ../bakery/shape { Handle }
import ../rules/roster { Ticks }
import ./field { Field }
import ./ticks { tick_seconds, ticks_in }

// In millimeters a second.
const walking_speed = 24

// An ant that's roaming has just left a load, and is getting its bearings back. One that's
// answering follows the scent to a load, and one that's delivering has a morsel in its jaws.
pub type Errand = indoors | scouting | answering | roaming | homing | delivering

// The ant moves on to another errand, or lets go of its grip, when its `patience` runs out.
// `quirk` is from 0 to 1, and keeps ants from acting alike. `walked` drives the legs.
pub data Ant {
  at: Vec2,
  heading: Vec2,
  quirk: F32,
  errand: Errand = :indoors,
  patience: Ticks = 0,
  lean: Vec2 = Vec2.zero(),
  walked: F32 = 0,
}

pub fn Ant.begin(edit self, errand: Errand, seconds: F32) {
  (@errand, @patience) = (errand, ticks_in(seconds))
}

// A number from about -1 to 1 that wanders smoothly, and differently for each ant.
pub fn Ant.whim(self, time: F32) -> F32 {
  sin(time * (1.1 + @quirk) + @quirk * 400) * 0.6 + sin(time * (3.7 - @quirk) + @quirk * 900) * 0.4
}

// Turns toward `wish` with a wobble, and takes a step that stays out of the obstacles.
pub fn Ant.walk(edit self, wish: Vec2, room: Field, time: F32) {
  away = room.uphill(@at) * (smoothstep(3, 0.5, room.at(@at)) * 1.3)
  wanted = wish.rotate(direction(@whim(time * 1.6) * 0.55)) + away
  @turn_toward(wanted, 0.12)

  // A scout goes in fits and starts, and any ant slows down for a sharp turn.
  dawdle = if @errand == :scouting {
    smoothstep(-0.7, -0.3, @whim(time * 0.8 + 9)) * 0.8
  } else {
    1
  }

  caution = 0.6 + 0.4 * @heading.dot(wanted.normalize_or_zero())
  @step_to(
    @at + @heading * (walking_speed * (0.8 + @quirk * 0.4) * dawdle * caution * tick_seconds)
  )
  @at += room.uphill(@at) * (0.8 - room.at(@at)).clamp(0, 1)
}

// Keeps its jaws on the handle as the load moves. Its body swings out the way that it pulls, and
// away from any wall that would pinch it.
pub fn Ant.keep_hold(edit self, handle: Handle, pull: Vec2, room: Field) {
  pinch = room.uphill(@at) * smoothstep(2, -1, room.at(@at))
  @turn_toward(-(handle.outward + pull / (1 + pull.length()) + pinch), 0.1)
  @step_to(@at.mix(handle.at - @heading * shape.arms_length, 0.4))
}

fn Ant.turn_toward(edit self, wanted: Vec2, share: F32) {
  angle = @heading.cross(wanted).atan2(@heading.dot(wanted))
  @heading = @heading.rotate(direction(angle * share)).normalize_or_zero()
}

// The legs repeat every few millimeters, so the count can wrap before it loses its precision.
fn Ant.step_to(edit self, to: Vec2) {
  @walked = shading.modulo(@walked + (to - @at).length(), 1200)
  @at = to
}
