// These measure the page in windows of many sizes, in pixels. A touch screen makes the controls
// larger.
import test_tabs { BoundingBox, BrowserTab, css, open_blank_tab }
import ./looking { is_inside, open_page }

with test_tabs

const tool_names: List<Text> = ["Cracker", "Wall", "Door", "Pebble", "Erase"]

fn whole_window(width: Int, height: Int) -> BoundingBox {
  BoundingBox { x: 0, y: 0, width: F64(width), height: F64(height) }
}

test "with touch, Undo and all five tools are in view on an upright phone" {
  set_time_limit(5m)
  (width, height) = each((320, 568), (360, 740), (375, 667), (390, 780))
  tab = open_page(width: width, height: height, has_touch: true)
  boxes = (tool_names + ["Undo"]).map(name => tab.bounding_box(name))
  for k, box in boxes {
    expect is_inside(box, whole_window(width, height))
    expect not boxes[..k].any(other => other.overlaps(box))
  }

  for part in ["html", "footer"] { expect not tab.overflows_horizontally(css(part)) }
}

// The layout is the same without a GPU, and much quicker to measure. This scene has the longest
// title and the longest story.
fn open_without_gpu(has_touch: Bool) -> BrowserTab {
  tab = open_blank_tab()
  if has_touch { tab.add_touch_screen() }
  tab.visit("/")
  for button in ["Pebble garden", "The tempting slit"] { tab.click(button) }
  tab
}

// Each control but those in the list is wholly in the window, and has its place to itself.
fn expect_controls_in_view(tab: BrowserTab, window: BoundingBox) {
  boxes = tab.bounding_boxes(css(":is(header, .stage, .replay, footer) :is(button, input), .tally"))
  expect boxes.size >= 16
  for k, box in boxes {
    expect is_inside(box, window) and box.width >= 26
    expect not boxes[..k].any(other => other.overlaps(box))
  }

  expect not tab.overflows_horizontally(css("html, header, footer, .toolbar button"))
}

test "at any width from 320, every control is in view, and a finger has room on each tool" {
  set_time_limit(10m)
  has_touch = each(true, false)
  tab = open_without_gpu(has_touch)
  for width in 320..1300 by 7 {
    tab.resize(width, 780)
    expect_controls_in_view(tab, whole_window(width, 780))
    if has_touch {
      expect tab.bounding_boxes(css(".toolbar button")).all(box => min(box.width, box.height) >= 44)
    }
  }
}
