// Which part of the slab the window shows.
import shading { Camera2d, Vec2, vec2 }
import ../colony/slab

// This much moss shows around the slab when it's all in view.
const border = vec2(16, 16)

// `window` is in the page's pixels, and `center` is in millimeters.
pub type Viewport { window: Vec2 = vec2(1, 1), center: Vec2 = slab.size / 2, zoom: F32 = 1 }

pub fn Viewport.new() -> Viewport { Viewport {} }

pub fn Viewport.resize(edit self, window: Vec2) { @window = window.max(vec2(1, 1)) }

fn Viewport.mm_per_pixel(self) -> F32 {
  ((slab.size + border) / @window).max_abs_component() / @zoom
}

pub fn Viewport.place_under(self, pixel: Vec2) -> Vec2 {
  @center + (pixel - @window / 2) * @mm_per_pixel()
}

pub fn Viewport.camera(self) -> Camera2d {
  Camera2d { top_left: @place_under(Vec2.zero()), size: @window * @mm_per_pixel() }
}
