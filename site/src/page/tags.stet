// A small label over each cracker that's too heavy for its crew, and over the one that's pointed
// at.
import shading { Vec2, vec2 }
import ../colony/haul { Haul }
import ../colony/mood { Mood }
import ../rules/roster { LoadId }
import ../rules/yard { Load }
import ./hand
import ./moods
import ./session
import ./sight
import ./tag_places { Anchor, Place }

data Tag { key id: LoadId, place: Place, mood: Mood, text: Text }

pub view Tags() {
  live tags = all_tags()

  for tag in @tags {
    <p class="tag mood {tag.mood.name}" style.left="{tag.place.x}px" style.top="{tag.place.y}px">
      {tag.text}
    </p>
  }
}

// A tag is kept readable for as long as its cracker's center is in view, and then leaves with it.
fn all_tags() -> List<Tag> {
  var tags = List<Tag>()
  window = whole_pixels(sight.current.window)
  for load in session.current.yard.loads {
    haul = session.current.hauls[load.id]
    text = text_for(load, haul) else continue
    (x, y) = whole_pixels(sight.current.pixel_of(load.pose.center))
    place = if 0 <= x <= window.0 and 0 <= y <= window.1 {
      tag_places.readable(anchor_of(load), text, window, tags.map(tag => tag.place))
    } else {
      tag_places.over(anchor_of(load), text)
    }

    tags.push(Tag { id: load.id, place, mood: haul.mood, text })
  }

  tags
}

fn text_for(load: Load, haul: Haul) -> Text? {
  is_pointed_at =
    hand.hovering is some(at) and (at - load.pose.center).length() < load.shape.reach + 4
  if haul.mood == :waiting {
    "needs {(load.shape.quorum - haul.crew.size).with_noun("more ant")}"
  } else if is_pointed_at {
    "{haul.crew.size} ants, {moods.describe_moment(haul.mood)}"
  } else {
    none
  }
}

fn anchor_of(load: Load) -> Anchor {
  heights = load.rim.map(point => point.in_mm().y)
  (top, bottom) =
    (heights.min() else panic("a rim has points"), heights.max() else panic("a rim has points"))
  above = whole_pixels(sight.current.pixel_of(vec2(load.pose.center.x, top - 5)))
  below = whole_pixels(sight.current.pixel_of(vec2(load.pose.center.x, bottom + 5)))
  Anchor { x: above.0, top: above.1, bottom: below.1 }
}

fn whole_pixels(at: Vec2) -> (Int, Int) { (at.x.to_int_clamped(), at.y.to_int_clamped()) }
