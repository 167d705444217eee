// Pebbles, and walls of little bricks. Both are drawn from the discs that the yard has for them.
import gpu
import graphics { RenderPass }
import shading { Quad, Rgb, Rgba, Vec2, abs, fract, noise, random, smoothstep, srgb, vec2, white }
import ../colony/slab
import ../rules/clearance { Disc }
import ../rules/yard { Obstacle }
import ./light { Lens, mottle, shadow_color, shadow_slant }

const discs_per_brick = 7

const dark_brick = srgb(0xa8503a)
const pale_brick = srgb(0xd48a62)
const gray_pebble = srgb(0x8e9aa3)
const cream_pebble = srgb(0xd9d0c0)
const rose_pebble = srgb(0xa98884)

// `half` is half of its length and its width. It's an oval, or else a box with round corners.
data Block { center: Vec2, facing: Vec2, half: Vec2, color: Rgb, is_oval: Bool, is_brick: Bool }

pub fn draw(edit pass: RenderPass, obstacles: [Obstacle], lens: Lens) {
  blocks = gpu.Buffer.of(obstacles.flat_map(blocks_of))
  pass.draw_quads(
    blocks,
    :alpha,
    block => Quad.square(block.center, block.half.x + block.half.y * 1.2),
    (pixel, block) => block.shadow_at(pixel.position_2d()),
  )
  pass.draw_quads(
    blocks,
    :alpha,
    block => Quad.square(block.center, block.half.length()),
    (pixel, block) => block.color_at(pixel.position_2d(), lens),
  )
}

fn blocks_of(obstacle: Obstacle) -> List<Block> {
  match obstacle.material {
    :pebble => [pebble(obstacle.discs)]
    :wall => bricks(obstacle.discs)
  }
}

fn pebble(discs: [Disc]) -> Block {
  (middle, end) = (discs[discs.size / 2], discs[0])
  spine = end.center.in_mm() - middle.center.in_mm()
  luck = random(middle.center.x + middle.center.y)
  Block {
    center: middle.center.in_mm(),
    facing: spine.normalize() else vec2(1, 0),
    half: vec2(spine.length() + end.radius_in_mm(), middle.radius_in_mm()),
    color: gray_pebble.mix(rose_pebble, fract(luck * 13)).mix(cream_pebble, luck * luck),
    is_oval: true,
    is_brick: false,
  }
}

// A round post stands at each end of the wall.
fn bricks(discs: [Disc]) -> List<Block> {
  var blocks = List<Block>()
  for k in 0..discs.size - 1 by discs_per_brick {
    blocks.push(brick(discs[k], discs[min(k + discs_per_brick, discs.size - 1)]))
  }

  for end in [discs[0], discs[discs.size - 1]] {
    blocks.push(Block {
      ..brick(end, end),
      half: vec2(1, 1) * (slab.wall_radius + 0.3),
      is_oval: true,
    })
  }

  blocks
}

fn brick(first: Disc, last: Disc) -> Block {
  (from, to) = (first.center.in_mm(), last.center.in_mm())
  Block {
    center: from.mix(to, 0.5),
    facing: (to - from).normalize() else vec2(1, 0),
    half: vec2((to - from).length() / 2 + 0.1, slab.wall_radius),
    color: dark_brick.mix(pale_brick, random(first.center.x + first.center.y).powi(2)),
    is_oval: false,
    is_brick: true,
  }
}

fn Block.local(self, at: Vec2) -> Vec2 {
  vec2(@facing.dot(at - @center), @facing.cross(at - @center))
}

fn Block.distance(self, at: Vec2) -> F32 {
  if @is_oval { return ((@local(at) / @half).length() - 1) * @half.y }
  beyond = @local(at).abs() - @half + 0.6
  beyond.max(Vec2.zero()).length() + min(max(beyond.x, beyond.y), 0) - 0.6
}

fn Block.shadow_at(self, at: Vec2) -> Rgba {
  cast = smoothstep(0.3, -0.3, @distance(at - shadow_slant * (@half.y * 0.35 + 1)) / @half.y)
  shadow_color.with_alpha(max(cast * 0.75, smoothstep(1.2, -0.6, @distance(at)) * 0.7))
}

fn Block.color_at(self, at: Vec2, lens: Lens) -> Rgba {
  color = if @is_brick { @clay_at(at) } else { @stone_at(at) }
  color.with_alpha(lens.cover(@distance(at)))
}

fn Block.clay_at(self, at: Vec2) -> Rgb {
  distance = @distance(at)
  outward =
    vec2(@distance(at + vec2(0.1, 0)) - distance, @distance(at + vec2(0, 0.1)) - distance) * 10
  tilt = outward * (smoothstep(-0.9, 0.1, distance) * 1.6) + light.bumps(at * 1.4) * 0.12
  @color * (0.75 + mottle(at * 0.6) * 0.4) * light.on_slope(tilt)
}

// A vein of quartz runs across some of the pebbles.
fn Block.stone_at(self, at: Vec2) -> Rgb {
  spot = @local(at) / @half
  across = spot.x + spot.y * 0.5 + mottle(at * 0.15) * 0.5 + noise(@center) * 3.6 - 2
  vein = smoothstep(0.07, 0.03, abs(across)) + smoothstep(0.03, 0.005, abs(across - 0.22)) * 0.6
  stone = (@color * (0.55 + mottle(at * 0.35) * 0.45 + noise(at * 3.3) * 0.2)).mix(
    white * 0.8,
    vein * 0.6,
  )
  tilt = light.dome(spot).rotate(@facing) * 0.75 + light.bumps(at * 0.5) * 0.05
  stone * light.on_slope(tilt) + white * (light.glint(tilt, 24) * 0.1)
}
