// The outlines that a load leaves behind it, each with the mood that its crew was in.
import ../bakery/shape { Pose, Shape }
import ../rules/roster { Ticks }
import ./mood { Mood }
import ./ticks { ticks_a_second }

pub const mark_lifetime = 50 * ticks_a_second

// A mark is made each time that the rim has gone about this many millimeters.
const mark_spacing = 2.8

pub data Mark { pose: Pose, mood: Mood, made: Ticks }

pub data Trail { shape: Frozen<Shape>, marks: List<Mark> = [] }

pub fn Trail.follow(edit self, mark: Mark) {
  if @marks.last() is some(last) {
    shift = (mark.pose.center - last.pose.center).length()
    swing = (mark.pose.facing - last.pose.facing).length() * @shape.reach
    if shift + swing < mark_spacing and mark.mood == last.mood { return }
  }

  @marks.push(mark)
}

pub fn Trail.fade(edit self, now: Ticks) { @marks.retain(mark => now - mark.made < mark_lifetime) }
