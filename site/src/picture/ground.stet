// Slate paving with moss in its joints, and the heap of soil around the nest.
import graphics { RenderPass }
import shading { Rgb, Vec2, exp, floor, fract, noise, smoothstep, srgb, vec2 }
import ../colony/slab
import ./light { Lens, mottle }

const joint_width = 13

const blue_slate = srgb(0x34465a)
const green_slate = srgb(0x3a5058)
const lichen = srgb(0x74897a)
const deep_moss = srgb(0x16290f)
const bright_moss = srgb(0x7fa332)
const dark_soil = srgb(0x6b4226)
const pale_soil = srgb(0xd9b07c)

pub fn draw(edit pass: RenderPass, lens: Lens) {
  pass.fill(pixel => {
    at = pixel.position_2d()

    // The neighboring slabs are dimmed, since nothing happens on them.
    focus = 0.25 + 0.75 * smoothstep(-20, -2, slab.distance_to_edge(at))
    with_nest(with_moss(slate_at(at), at), at, lens) * focus
  })
}

// Slate splits in thin layers, and the sun picks out the ledge at the end of each.
fn slate_at(at: Vec2) -> Rgb {
  grain = at.rotate(vec2(0.9, 0.44)) * vec2(0.008, 0.022)
  layer = (mottle(grain) + noise(at * 0.35) * 0.012) * 9
  ledge = smoothstep(0.07, 0, fract(layer)) * 0.16 - smoothstep(0.86, 1, fract(layer)) * 0.16
  speckle = noise(at.rotate(vec2(2.2, 1.1))) * 0.16 + noise(at.rotate(vec2(3, 6))) * 0.1
  stone = blue_slate.mix(green_slate, fract(floor(layer) * 0.37) * 0.7) * (0.87 + ledge + speckle)

  crust = mottle(at * 0.09) + speckle * 0.45 + max(depth_in_joint(at), -40) * 0.006
  stone.mix(lichen, smoothstep(0.68, 0.72, crust) * (0.1 + speckle * 1.4))
}

// It's negative on a slab. The slabs repeat in every direction.
fn depth_in_joint(at: Vec2) -> F32 {
  period = slab.size + joint_width
  from_middle = (((at + joint_width / 2.0) / period).map(fract) - 0.5).abs() * period
  beyond = from_middle - slab.size / 2
  max(beyond.x, beyond.y)
}

fn with_moss(under: Rgb, at: Vec2) -> Rgb {
  if depth_in_joint(at) < -6 { return under }
  clump = mottle(at * 0.2)
  depth = depth_in_joint(at) + (clump - 0.55) * 5
  sprig = nearest_grain(at * 0.9)
  height = smoothstep(0.15, 0.85, clump) * (1.15 - sprig.offset.length()) * (0.6 + sprig.luck * 0.6)
  moss =
    deep_moss.mix(bright_moss, height) * light.on_slope(sprig.offset + light.bumps(at * 0.2) * 0.6)
  shaded = under * (1 - smoothstep(-3.5, 0.5, depth) * 0.6)
  shaded.mix(moss, smoothstep(-0.15, 0.15, depth + 0.6 - sprig.offset.length() * 2))
}

// The soil is thick around the hole, and thins out to single grains.
fn with_nest(under: Rgb, at: Vec2, lens: Lens) -> Rgb {
  offset = at - slab.nest
  if offset.length() > slab.mound_radius * 2 { return under }
  radius = offset.length() + (noise(at * 0.3) - 0.5) * offset.length() * 0.25
  grain = nearest_grain(at * 1.1)
  is_loose = grain.luck < exp((slab.mound_radius - 2 - radius) * 0.36)
  loose: F32 = if is_loose { lens.cover(grain.offset.length() - 0.42) } else { 0 }

  slope = smoothstep(5.5, 10, radius) * 1.5 - 0.95 - smoothstep(12, 19, radius) * 0.55
  tilt = offset.normalize_or_zero() * slope + grain.offset * 1.1
  soil = dark_soil.mix(pale_soil, 0.15 + fract(grain.luck * 57) * 0.5) * light.on_slope(tilt)
  under.mix(soil, max(loose, smoothstep(16, 13, radius))) * daylight_at(at)
}

// It falls to nothing down the nest's hole.
pub fn daylight_at(at: Vec2) -> F32 { smoothstep(2.6, 6, (at - slab.nest).length()).powi(2) }

// `offset` is from the grain's middle, and `luck` is its own random number.
pub data Grain { offset: Vec2, luck: F32 }

// Grains are scattered about 1 apart.
pub fn nearest_grain(at: Vec2) -> Grain {
  var nearest = Grain { offset: vec2(9, 9), luck: 0 }
  for corner in [vec2(0, 0), vec2(1, 0), vec2(0, 1), vec2(1, 1)] {
    cell = at.map(floor) + corner
    luck = noise(cell)
    offset = at - cell - (vec2(fract(luck * 31), fract(luck * 173)) - 0.5) * 0.7
    if offset.length_squared() < nearest.offset.length_squared() {
      nearest = Grain { offset, luck }
    }
  }

  nearest
}
