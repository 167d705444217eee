// Crackers of any shape. Each has a stencil, a texture of the distance to its rim, which is worked
// out once so that drawing needn't visit every edge for every pixel.
import gpu
import graphics { RenderPass, Texture }
import shading { Quad, Rgb, Vec2, floor, fract, smoothstep, srgb, vec2 }
import ../bakery/outline
import ../bakery/shape { Pose, Shape }
import ./ground
import ./light { Lens, mottle, shadow_color, shadow_slant }

// A stencil goes this many millimeters past the rim, for the shadow.
const apron = 5

// `sprinkle` is the share of the grains of topping that are there.
data Flavor { dough: Rgb, toasted: Rgb, topping: Rgb, sprinkle: F32 }

const flavors = [
  Flavor {
    dough: srgb(0xf7d183),
    toasted: srgb(0xcc8434),
    topping: srgb(0xffffff),
    sprinkle: 0.16,
  },
  Flavor { dough: srgb(0xf8e6b8), toasted: srgb(0xd6a055), topping: srgb(0x30303c), sprinkle: 0.3 },
  Flavor {
    dough: srgb(0xfbb546),
    toasted: srgb(0xdb7a1e),
    topping: srgb(0xfff4dc),
    sprinkle: 0.08,
  },
  Flavor { dough: srgb(0xf0d9a0), toasted: srgb(0xbf8c48), topping: srgb(0x5c7a2a), sprinkle: 0.2 },
]

// `half` is half of the width that the texture covers.
pub type Stencil { distances: Texture, half: F32 }

pub fn Stencil.new(cracker: Shape) -> Stencil {
  half = cracker.reach + apron
  side = (half * 10).to_int_clamped(16, 1024)
  distances = graphics.create_writable_texture(side, side)
  points = gpu.Buffer.of(cracker.points)
  last = cracker.points[cracker.points.size - 1]
  distances.fill((column, row) => {
    at = ((vec2(F32(column), F32(row)) + 0.5) / F32(side) - 0.5) * (2 * half)
    shading.gray(distance_to_rim(at, points.items(), last)).opaque()
  })

  Stencil { distances, half }
}

fn distance_to_rim(at: Vec2, points: [Vec2], last: Vec2) -> F32 {
  var previous = last, least: F32 = 1000, side: F32 = 1
  for point in points {
    least = min(least, outline.distance_to_edge(at, previous, point))
    if outline.crosses_to_the_right(at, previous, point) { side = -side }
    previous = point
  }

  least * side
}

fn Stencil.distance(self, local: Vec2) -> F32 { @distances.sample(local / (2 * @half) + 0.5).r }

// A cracker is eaten from its rim and its far ends inward, in round bites.
fn Stencil.distance_to_leftovers(self, local: Vec2, eaten: F32) -> F32 {
  if eaten <= 0 { return @distance(local) }
  bite = 1.6 - ground.nearest_grain(local * 0.3).offset.length()
  max(@distance(local), local.length() - (@half - apron) * (1 - eaten)) + bite * eaten.sqrt() * 3
}

// `height` is from 1 as it starts to fall to 0 once it has landed, and `eaten` is from 0 to 1.
pub data Cracker { flavor: Int, pose: Pose, height: F32 = 0, eaten: F32 = 0 }

pub fn draw(edit pass: RenderPass, cracker: Cracker, stencil: Stencil, lens: Lens) {
  (pose, height, eaten) = (cracker.pose, cracker.height, cracker.eaten)
  nearness = 1 + height * 0.5
  pass.draw_quads(
    gpu.Buffer.of([flavors[cracker.flavor.floor_mod(flavors.size)]]),
    :premultiplied,
    _ => Quad.square(pose.center, stencil.half * nearness + height * 20),
    (pixel, flavor) => {
      shaded = pose.local(pixel.position_2d() - shadow_slant * (1.8 + height * 20))
      shadow = smoothstep(1.4, -1.4, stencil.distance_to_leftovers(shaded, eaten)) * 0.75
      local = pose.local(pixel.position_2d()) / nearness
      cover = lens.cover(stencil.distance_to_leftovers(local, eaten))
      top = if cover > 0 {
        flavor.color_at(local, stencil, pose.facing, lens)
      } else {
        shadow_color
      }

      (shadow_color.opaque() * shadow).mix(top.opaque(), cover) * smoothstep(1, 0.7, height)
    },
  )
}

fn Flavor.color_at(self, local: Vec2, stencil: Stencil, facing: Vec2, lens: Lens) -> Rgb {
  distance = stencil.distance(local)
  outward = (
    vec2(stencil.distance(local + vec2(0.3, 0)), stencil.distance(local + vec2(0, 0.3))) - distance
  ) / 0.3

  // Holes are pricked in staggered rows, wherever they're well clear of the rim.
  row = floor(local.y / 4.6 + 0.5)
  from_hole = vec2((fract(local.x / 5.2 + 0.5 + row / 2) - 0.5) * 5.2, local.y - row * 4.6)
  pricked = shading.step(stencil.distance(local - from_hole), -2.8)
  dimple = smoothstep(2, 0.4, from_hole.length()) * pricked

  toasting =
    smoothstep(-2.4, 0.3, distance) * 0.65 + smoothstep(0.4, 0.8, mottle(local * 0.3)) * 0.5
  crust = @dough.mix(@toasted, toasting * (1 - dimple))
  grain = ground.nearest_grain(local * 0.7)
  topping = shading.step(grain.luck, @sprinkle) * lens.cover(grain.offset.length() - 0.22)
  tilt = outward * smoothstep(-1.6, 0.2, distance) * 1.1
    - from_hole * dimple * 0.6
    + light.bumps(local * 0.9) * 0.09
  crust.mix(@topping, topping).mix(@toasted * 0.16, lens.cover(from_hole.length() - 0.45) * pricked)
    * light.on_slope(tilt.rotate(facing))
}
