// A small label over each cracker that's too heavy for its crew, and over the one that's pointed
// at.
import shading
import ../colony/haul { Haul, Mood }
import ../rules/roster { LoadId }
import ../rules/yard { Load }
import ./hand
import ./legend
import ./session

data Tag { key id: LoadId, x: Int, y: Int, mood: Mood, text: Text }

pub view Tags() {
  live tags =
    session.current.yard.loads.filter_map(load => tag_for(load, session.current.hauls[load.id]))

  for tag in @tags {
    <p class="tag mood {tag.mood.name}" style.left="{tag.x}px" style.top="{tag.y}px">{tag.text}</p>
  }
}

fn tag_for(load: Load, haul: Haul) -> Tag? {
  is_pointed_at =
    hand.hovering is some(at) and (at - load.pose.center).length() < load.shape.reach + 4
  text = if haul.mood == :waiting {
    "needs {(load.shape.quorum - haul.crew).with_noun("more ant")}"
  } else if is_pointed_at {
    "{haul.crew} ants, {legend.describe(haul.mood)}"
  } else {
    return none
  }

  top = try load.rim.map(point => point.in_mm().y).min()
  pixel = hand.sight.pixel_of(shading.vec2(load.pose.center.x, top - 5))
  Tag {
    id: load.id,
    x: pixel.x.to_int_clamped(),
    y: pixel.y.to_int_clamped(),
    mood: haul.mood,
    text,
  }
}
