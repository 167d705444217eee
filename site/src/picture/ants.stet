// Ants, each cut out of one quad. A newcomer glows, and points the way that it remembers.
import gpu
import graphics { RenderPass }
import math { tau }
import shading { Quad, Rgba, Vec2, abs, exp, saturate, sin, smoothstep, srgb, vec2, white }
import ../bakery/outline
import ../colony/snapshot { Glimpse }
import ../colony/ticks { ticks_a_second }
import ./ground
import ./light { Lens, shadow_color, shadow_slant }

const dark_shell = srgb(0xc2491d)
const pale_shell = srgb(0xec7f35)
const leg_color = srgb(0xd99560)
const morsel_color = srgb(0xf7d183)
const leader_shell = srgb(0xfff6c4)
const leader_glow = srgb(0xffd23e)

// An ant goes this many millimeters as each leg takes one step.
const stride = 4

// `knowing` fades from 1 to 0 in the last second of a newcomer's memory.
data Figure {
  at: Vec2,
  heading: Vec2,
  quirk: F32,
  gait: F32,
  way_home: Vec2,
  knowing: F32,
  has_morsel: Bool,
}

fn figure_of(ant: Glimpse) -> Figure {
  Figure {
    at: ant.at,
    heading: ant.heading,
    quirk: ant.quirk,
    gait: shading.fract(ant.walked / stride) * tau,
    way_home: ant.way_home else Vec2.zero(),
    knowing: saturate(F32(ant.memory) / ticks_a_second),
    has_morsel: ant.has_morsel,
  }
}

pub fn draw(edit pass: RenderPass, ants: [Glimpse], lens: Lens) {
  figures = ants.map(figure_of)
  pass.draw_quads(
    gpu.Buffer.of(figures),
    :premultiplied,
    figure => Quad {
      center: figure.at,
      across: figure.heading * 3.6,
      down: figure.heading.perpendicular() * 2.6,
    },
    (pixel, figure) => figure.color_at(pixel.position_2d(), lens),
  )

  // The arrows go on top, or the crowd around a load would hide them.
  pass.draw_quads(
    gpu.Buffer.of(figures.filter(figure => figure.knowing > 0)),
    :premultiplied,
    leader => Quad.square(leader.at, 14),
    (pixel, leader) => leader.beacon_at(pixel.position_2d(), lens),
  )
}

// x runs from the ant's waist toward its jaws.
fn Figure.local(self, at: Vec2) -> Vec2 { vec2(@heading.dot(at - @at), @heading.cross(at - @at)) }

fn Figure.color_at(self, at: Vec2, lens: Lens) -> Rgba {
  part = nearest_part(@local(at))
  tilt = light.dome(part.spot).rotate(@heading) * 0.7
  shell = (dark_shell.mix(pale_shell, @quirk) * part.tone * light.on_slope(tilt)).mix(
    leader_shell,
    @knowing * 0.9,
  )
  body = shell + white * (light.glint(tilt, 30) * 0.55)

  shadow = smoothstep(
    0.5,
    -0.3,
    min(nearest_part(@local(at - shadow_slant * 0.7)).distance, part.distance + 0.1),
  )
  legs = lens.cover(@distance_to_limbs(@local(at), lens.time) - 0.06) * saturate(0.15 / lens.pixel)
  morsel = if @has_morsel { lens.cover((@local(at) - vec2(2.5, 0)).length() - 0.9) } else { 0 }
  (shadow_color.opaque() * (shadow * 0.8))
      .mix(leg_color.mix(leader_shell, @knowing).opaque(), legs * 0.8)
      .mix((morsel_color * light.on_slope(at - @at - @heading * 2.5)).opaque(), morsel)
      .mix(body.opaque(), lens.cover(part.distance))
    * ground.daylight_at(at)
}

// One oval of the body. `spot` is the place on it, whose length is 1 at the edge.
data Part { distance: F32, spot: Vec2, tone: F32 }

fn nearest_part(local: Vec2) -> Part {
  gaster = oval(local, -1.3, vec2(0.98, 0.68), 0.6)
  thorax = oval(local, 0.2, vec2(0.72, 0.33), 1.1)
  head = oval(local, 1.3, vec2(0.54, 0.48), 0.9)
  front = if head.distance < thorax.distance { head } else { thorax }
  if gaster.distance < front.distance { gaster } else { front }
}

fn oval(local: Vec2, x: F32, half: Vec2, tone: F32) -> Part {
  spot = (local - vec2(x, 0)) / half
  Part { distance: (spot.length() - 1) * half.y, spot, tone }
}

// An ant walks on alternate tripods: the front and back legs of one side swing with the middle leg
// of the other. So each side is the other's mirror image, half a stride later.
fn Figure.distance_to_limbs(self, local: Vec2, time: F32) -> F32 {
  (at, side) = (vec2(local.x, abs(local.y)), shading.sign(local.y))
  swing = vec2(sin(@gait) * side * 0.55, 0)
  feeling = vec2(-0.15, 0.4) * sin(time * (7 + @quirk * 5) + side + @quirk * 90)
  front = limb(at, vec2(0.5, 0.1), vec2(0.95, 0.85), vec2(1.8, 1.4), swing)
  middle = limb(at, vec2(0.2, 0.1), vec2(0.25, 1.1), vec2(-0.2, 2.1), -swing)
  back = limb(at, vec2(0, 0.1), vec2(-0.7, 1.1), vec2(-2.1, 1.8), swing)
  antenna = limb(at, vec2(1.6, 0.2), vec2(2.05, 0.75), vec2(3.05, 0.8), feeling)
  min(min(front, middle), min(back, antenna))
}

fn limb(at: Vec2, hip: Vec2, knee: Vec2, foot: Vec2, swing: Vec2) -> F32 {
  bent = knee + swing * 0.45
  min(outline.distance_to_edge(at, hip, bent), outline.distance_to_edge(at, bent, foot + swing))
}

// A halo and an arrow. The arrow has a dark edge so that it shows on a cracker too.
fn Figure.beacon_at(self, at: Vec2, lens: Lens) -> Rgba {
  local = vec2(@way_home.dot(at - @at), abs(@way_home.cross(at - @at)))
  tip = vec2(5 + @knowing * 7, 0)
  arrow = min(
    outline.distance_to_edge(local, vec2(3, 0), tip),
    outline.distance_to_edge(local, tip + vec2(-1.7, 1.3), tip),
  )
  halo = leader_glow.with_alpha(0) * (exp(-local.length_squared() / 7) * 0.35)
  halo
      .mix((leader_glow * 0.04).opaque(), smoothstep(0.95, 0.4, arrow) * 0.85)
      .mix(leader_glow.mix(white, 0.3).opaque(), lens.cover(arrow - 0.26))
    * smoothstep(0, 0.5, @knowing)
}
