// What has to fit in any window, for the tests of the layout and of phones.
import test_tabs { BoundingBox, BrowserTab, css }
import ./pixels { is_inside }

pub const tool_names: List<Text> = ["Cracker", "Wall", "Door", "Pebble", "Erase"]

// Each control but those in the list is wholly in the window, and has its place to itself.
pub fn expect_controls_in_view(tab: BrowserTab, window: BoundingBox) {
  boxes = tab.bounding_boxes(css(":is(header, .stage, .replay, footer) :is(button, input), .tally"))
  expect boxes.size >= 16
  for k, box in boxes {
    expect is_inside(box, window) and box.width >= 26
    expect not boxes[..k].any(other => other.overlaps(box))
  }

  expect not tab.overflows_horizontally(css("html, header, footer, .toolbar button"))
}

pub fn expect_a_picture(tab: BrowserTab, window: BoundingBox) {
  picture = tab.bounding_box(css("canvas"))
  expect is_inside(picture, window) and picture.height * 3 >= window.height
}
