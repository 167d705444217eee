// These read and measure the tags. Places are in millimeters on the slab.
import test_tabs { BrowserTab, becomes_true, css, wait }
import ../testing/driving {
  draw_square, open_page, open_paused_on_bare_slab, open_phone_on_bare_slab, point_at,
}
import ../testing/pixels { is_inside, on_upright_phone, pixel_of }

with test_tabs

test "a cracker's tag says how many more ants it needs, and then how its crew is doing" {
  set_time_limit(5m)
  tab = open_page()
  tab.click("Pebble garden")
  tab.click("Bare slab")
  wait(50ms)

  // With its dough it's 25 mm square, less its corners, and an ant lifts 60 square millimeters.
  draw_square(tab, 230, 95)
  expect tab.texts(css(".tag")) == ["needs 11 more ants"]
  tag = tab.bounding_box(css(".tag"))
  expect (tag.x + tag.width / 2).is_near(pixel_of(tab, 230, 95).0, 3)

  point_at(tab, 235, 95)
  expect becomes_true(10s, () => tab.has_text(css(".stage"), " ants, led by a newcomer"))
  point_at(tab, 20, 20)
  expect tab.count(css(".tag")) == 0
}

fn expect_readable_tags(tab: BrowserTab, count: Int) {
  tags = tab.bounding_boxes(css(".tag"))
  covers = [css(".legend"), "Zoom in", "Zoom out", "Show all"].map(part => tab.bounding_box(part))
  expect tags.size == count
  for k, tag in tags {
    expect is_inside(tag, tab.bounding_box(css(".stage")))
    expect not (covers + tags[..k]).any(other => other.overlaps(tag))
  }
}

test "on a phone, a tag at the top of the slab or the side of the view can be read" {
  set_time_limit(5m)
  tab = open_phone_on_bare_slab()
  draw_square(tab, 160, 10, framing: on_upright_phone)
  expect tab.texts(css(".tag")) == ["needs 11 more ants"]
  expect_readable_tags(tab, 1)

  for (x, y) in [(128.0, 10.0), (160, 45), (101, 95), (219, 175)] {
    draw_square(tab, x, y, framing: on_upright_phone)
  }

  expect_readable_tags(tab, 5)
}

test "a tag in a corner of the slab can be read, and leaves the view with its cracker" {
  set_time_limit(5m)
  tab = open_paused_on_bare_slab()
  for (x, y) in [(10.0, 10.0), (310, 10), (10, 180), (310, 180)] { draw_square(tab, x, y) }
  expect_readable_tags(tab, 4)

  tab.click("Zoom in")
  wait(50ms)
  expect not tab.bounding_boxes(css(".tag"))
    .any(tag => tag.overlaps(tab.bounding_box(css(".stage"))))
}
