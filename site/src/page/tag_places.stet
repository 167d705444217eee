// Where a tag goes so that it can be read. It's all in the page's pixels, and the sizes here have
// to be kept in step with style.css.

// A tag is no larger than this.
const tag_height = 24
fn width_of(text: Str) -> Int { text.size * 7 + 42 }

// The legend is along the top or the bottom, and the zoom buttons are at the bottom.
const headroom = 28
const footroom = 44

// `x` is its middle, and `y` is its bottom edge.
pub data Place { x: Int, y: Int, width: Int }

// `x` is the cracker's center, and `top` and `bottom` leave room around it for its crew.
pub data Anchor { x: Int, top: Int, bottom: Int }

pub fn over(anchor: Anchor, text: Str) -> Place {
  Place { x: anchor.x, y: anchor.top, width: width_of(text) }
}

// A tag that has no room over its cracker goes under it. Then it's moved into the window, and up or
// down to the nearest line where it's clear of the tags that are `taken`, if there is one.
pub fn readable(anchor: Anchor, text: Str, window: (Int, Int), taken: [Place]) -> Place {
  (width, highest, lowest) = (width_of(text), headroom + tag_height, window.1 - footroom)
  y = if anchor.top >= highest { anchor.top } else { anchor.bottom + tag_height }
  wanted = Place {
    x: max(min(anchor.x, window.0 - width.ceil_div(2)), width.ceil_div(2)),
    y: max(min(y, lowest), highest),
    width,
  }

  for lines in 0..=window.1 / tag_height {
    for way in [1, -1] {
      tried = Place { ..wanted, y: wanted.y + way * lines * tag_height }
      if highest <= tried.y <= lowest and not taken.any(other => other.overlaps(tried)) {
        return tried
      }
    }
  }

  wanted
}

fn Place.overlaps(self, other: Place) -> Bool {
  (@x - other.x).abs() * 2 < @width + other.width and (@y - other.y).abs() < tag_height
}
