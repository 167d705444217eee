// These measure the page in windows of many sizes, in pixels. A touch screen makes the controls
// larger.
import test_tabs { BoundingBox, BrowserTab, css }
import ./looking { is_inside, open_page }

with test_tabs

const tool_names: List<Text> = ["Cracker", "Wall", "Door", "Pebble", "Erase"]

fn whole_window(width: Int, height: Int) -> BoundingBox {
  BoundingBox { x: 0, y: 0, width: F64(width), height: F64(height) }
}

test "with touch, Undo and all five tools are in view on an upright phone" {
  set_time_limit(5m)
  (width, height) = each((320, 568), (360, 740), (375, 667), (390, 780))
  tab = open_page(width: width, height: height, has_touch: true)
  boxes = (tool_names + ["Undo"]).map(name => tab.bounding_box(name))
  for k, box in boxes {
    expect is_inside(box, whole_window(width, height))
    expect not boxes[..k].any(other => other.overlaps(box))
  }

  for part in ["html", "footer"] { expect not tab.overflows_horizontally(css(part)) }
}
