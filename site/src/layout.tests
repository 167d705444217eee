// These measure the page in windows of many sizes, in pixels. A touch screen makes the controls
// larger.
import test_tabs { BoundingBox, BrowserTab, css, open_blank_tab }
import ./testing/fitting { expect_a_picture, expect_controls_in_view, tool_names }
import ./testing/pixels { is_inside, whole_window }

with test_tabs

// The layout is the same without a GPU, and much quicker to measure. This scene has the longest
// title and the longest story.
fn open_without_gpu(has_touch: Bool) -> BrowserTab {
  tab = open_blank_tab()
  if has_touch { tab.add_touch_screen() }
  tab.visit("/")
  for button in ["Pebble garden", "The tempting slit"] { tab.click(button) }
  tab
}

test "at any width from 320, every control is in view, and a finger has room on each tool" {
  set_time_limit(10m)
  has_touch = each(true, false)
  tab = open_without_gpu(has_touch)
  for width in 320..1300 by 7 {
    tab.resize(width, 780)
    expect_controls_in_view(tab, whole_window(width, 780))
    if has_touch {
      expect tab.bounding_boxes(css(".toolbar button")).all(box => min(box.width, box.height) >= 44)
    }
  }
}

// Most are just past a size at which style.css changes the layout, where it has least room.
fn window_sizes() -> List<(Int, Int)> {
  var sizes = List<(Int, Int)>()
  for width in [320, 375, 481, 541, 667, 801, 981, 1201] {
    for height in [331, 420, 553, 561, 661, 761, 1000] {
      if width >= 667 or height >= max(width, 553) { sizes.push((width, height)) }
    }
  }

  sizes
}

test "in any window, the picture has a third of the height, and the list and controls are in reach" {
  set_time_limit(10m)
  tab = open_without_gpu(each(true, false))
  for button in ["Pause", "Journeys", "Watch journey 1", "Journeys"] {
    tab.click(button)
    for (width, height) in window_sizes() {
      tab.resize(width, height)
      expect_a_picture(tab, whole_window(width, height))
      expect_controls_in_view(tab, whole_window(width, height))
      expect_parts_apart(tab, whole_window(width, height))
    }
  }
}

fn expect_parts_apart(tab: BrowserTab, window: BoundingBox) {
  parts = tab.bounding_boxes(css("header, canvas, .replay, .journeys, footer"))
  for k, part in parts {
    expect is_inside(part, window) and not parts[..k].any(other => other.overlaps(part))
  }

  // The list has room for a row's buttons and its figures.
  if tab.count(css(".journeys")) > 0 {
    expect tab.bounding_box(css(".journeys")).height >= 80
    expect not tab.overflows_horizontally(css(".journeys"))
  }
}

// The view is fitted to the picture, so a change in its size would move or rescale the view.
test "in any window, the picture has the same size and place whichever tool is in hand" {
  set_time_limit(10m)
  tab = open_without_gpu(each(true, false))
  pictures = tool_names.map(tool => {
    tab.click(tool)
    window_sizes().map(((width, height)) => {
      tab.resize(width, height)
      tab.bounding_box(css("canvas"))
    })
  })

  expect pictures.all(others => others == pictures[0])
}
