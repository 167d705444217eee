// Where things are on the page, in pixels. This works out for itself where a place on the slab is
// shown, and doesn't ask the page's Viewport.
import test_tabs { BoundingBox, BrowserTab, css }

// The view that a test expects: its zoom, and the place in the middle of the picture.
pub data Framing { zoom: F64 = 1, center: (F64, F64) = (160, 95) }

// The page opens with one of these.
pub const whole_slab = Framing {}
pub const on_upright_phone = Framing { zoom: 2.4 }

// The pixel of the canvas that shows a place, which is in millimeters. At a zoom of 1 the picture
// just takes in the slab, with 8 mm of moss around it.
pub fn pixel_of(tab: BrowserTab, x: F64, y: F64, framing: Framing = whole_slab) -> (F64, F64) {
  box = tab.bounding_box(css("canvas"))
  scale = min(box.width / 336, box.height / 206) * framing.zoom
  (box.width / 2 + (x - framing.center.0) * scale, box.height / 2 + (y - framing.center.1) * scale)
}

pub fn whole_window(width: Int, height: Int) -> BoundingBox {
  BoundingBox { x: 0, y: 0, width: F64(width), height: F64(height) }
}

pub fn is_inside(inner: BoundingBox, outer: BoundingBox) -> Bool {
  outer.x <= inner.x
    and inner.x + inner.width <= outer.x + outer.width
    and outer.y <= inner.y
    and inner.y + inner.height <= outer.y + outer.height
}
