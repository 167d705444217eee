// Which part of the slab the window shows.
import shading { Camera2d, Vec2, vec2 }
import extra/gestures { Motion }
import ../colony/slab

pub const closest_zoom = 6

// The view can take in the slab and some of the moss around it.
const margin = 8
const extent = slab.size + 2 * margin

// `window` is in the page's pixels, and `center` is in millimeters. All is in view at a zoom of 1.
pub type Viewport {
  pub readonly window: Vec2 = vec2(1, 1),
  pub readonly zoom: F32 = 1,
  center: Vec2 = slab.size / 2,
  is_upright: Bool = false,
}

pub fn Viewport.new() -> Viewport { Viewport {} }

// The ants would be specks if an upright phone showed the whole slab, so it starts zoomed in. The
// window's own shape doesn't say how the phone is held, since the list may take part of it.
pub fn Viewport.resize(edit self, window: Vec2, is_upright: Bool = false) {
  if is_upright != @is_upright {
    @zoom = if is_upright { 2.4 } else { 1 }
  }

  (@window, @is_upright) = (window.max(vec2(1, 1)), is_upright)
  @keep_slab_in_view()
}

// What was under the gesture stays under it.
pub fn Viewport.follow(edit self, motion: Motion) {
  pixel = vec2(F32(motion.x), F32(motion.y))
  held = @place_under(pixel - vec2(F32(motion.dx), F32(motion.dy)))
  @zoom = (@zoom * F32(motion.scale)).clamp(1, closest_zoom)
  @center += held - @place_under(pixel)
  @keep_slab_in_view()
}

// Moves to a box, and zooms out no more than it takes to show it with some room around it.
pub fn Viewport.take_in(edit self, top_left: Vec2, bottom_right: Vec2) {
  excess = ((bottom_right - top_left + 2 * margin) / @camera().size).max_abs_component()
  @zoom = max(@zoom / max(excess, 1), 1)
  @center = top_left.mix(bottom_right, 0.5)
  @keep_slab_in_view()
}

pub fn Viewport.place_under(self, pixel: Vec2) -> Vec2 {
  @center + (pixel - @window / 2) * @mm_per_pixel()
}

pub fn Viewport.pixel_of(self, place: Vec2) -> Vec2 {
  (place - @center) / @mm_per_pixel() + @window / 2
}

pub fn Viewport.camera(self) -> Camera2d {
  Camera2d { top_left: @place_under(Vec2.zero()), size: @window * @mm_per_pixel() }
}

fn Viewport.mm_per_pixel(self) -> F32 { (extent / @window).max_abs_component() / @zoom }

fn Viewport.keep_slab_in_view(edit self) {
  slack = (extent - @window * @mm_per_pixel()).max(Vec2.zero()) / 2
  @center = @center.max(slab.size / 2 - slack).min(slab.size / 2 + slack)
}
