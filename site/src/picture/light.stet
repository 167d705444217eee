// One sun lights everything, which is what makes the parts look like one place.
import shading { Rgb, Vec2, Vec3, noise, rgb, saturate, sin, smoothstep, vec2, vec3 }

// What every shader needs to know. `pixel` is the width of one pixel, in millimeters.
pub data Lens { pixel: F32, time: F32 }

// How much of a pixel a shape covers, given the distance to its edge, which is negative inside.
pub fn Lens.cover(self, distance: F32) -> F32 { saturate(0.5 - distance / @pixel) }

const to_sun = vec3(-0.42, -0.56, 0.71)

// Where the shadow falls of something that's one millimeter up.
pub const shadow_slant = vec2(0.59, 0.79)
pub const shadow_color = rgb(0.004, 0.006, 0.018)

// The light that falls on a surface that tilts toward `tilt`. It's about white on level ground.
pub fn on_slope(tilt: Vec2) -> Rgb {
  facing = saturate(Vec3.of(tilt, 1).normalize_or_zero().dot(to_sun))
  rgb(0.2, 0.23, 0.32) + rgb(1.16, 1.07, 0.9) * facing
}

// The sun's reflection in a surface, which is smaller the more `polish` it has.
pub fn glint(tilt: Vec2, polish: F32) -> F32 {
  halfway = (to_sun + vec3(0, 0, 1)).normalize_or_zero()
  max(Vec3.of(tilt, 1).normalize_or_zero().dot(halfway), 0.001).pow(polish)
}

// The tilt of a dome, at a place whose distance from the top is 1 at the dome's edge.
pub fn dome(at: Vec2) -> Vec2 { at / max(1 - at.length_squared(), 0.04).sqrt() }

// The tilt of a rough surface whose bumps are about 1 apart.
pub fn bumps(at: Vec2) -> Vec2 {
  here = noise(at)
  vec2(here - noise(at + vec2(0.2, 0)), here - noise(at + vec2(0, 0.2))) * 5
}

// Noise with detail at three sizes. Each is turned, so that their grids don't line up.
pub fn mottle(at: Vec2) -> F32 {
  turned = at.rotate(vec2(1.7, 1.3))
  noise(at) * 0.57 + noise(turned) * 0.29 + noise(turned.rotate(vec2(1.7, 1.3))) * 0.14
}

// The tint of the light that comes down through a tree as it sways.
pub fn through_leaves(at: Vec2, time: F32) -> Rgb {
  sway = vec2(sin(time * 0.5 + at.y * 0.02), sin(time * 0.37 + at.x * 0.015)) * 2.5
  leaves = noise((at + sway).rotate(vec2(0.8, 0.6)) / 55) * 0.68 + noise((at - sway) / 15) * 0.32
  rgb(0.66, 0.72, 0.86).mix(rgb(1, 1, 1), smoothstep(0.36, 0.56, leaves))
}
