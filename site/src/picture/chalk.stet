// Trails, drawn as chalk outlines on the slate. Each outline is a ribbon around the rim, with a
// crisp outer edge and dust on the inside, so that together they shade the area that was swept.
import gpu
import graphics { RenderPass }
import shading { Rgba, Vec2, noise, smoothstep, srgb }
import ../bakery/shape { Pose, Shape }
import ../colony/mood { Mood }
import ../colony/slab
import ../colony/trail { Trail, mark_lifetime }
import ../rules/roster { Ticks }
import ./light { Lens }

const dust_width = 2

// The legend in style.css has the same colors.
table color_of(mood: Mood) -> u32 {
  :waiting     => 0xdde4ee
  :led         => 0xffd766
  :lost        => 0x62b4ff
  :arguing     => 0xff5f93
  :discovering => 0x6dffb4
}

data Stamp { pose: Pose, color: Rgba }

// `depth` is how far a place on the ribbon is inside the rim.
data Dust { at: Vec2, depth: F32 }

// A trail as it looks at one time.
pub type Outlines { shape: Frozen<Shape>, stamps: List<Stamp> }

// The chalk has faded until `now`, or not at all if that's none.
pub fn Outlines.new(trail: Trail, now: Ticks?) -> Outlines {
  Outlines { shape: trail.shape, stamps: stamps_of(trail, now) }
}

pub fn draw(edit pass: RenderPass, outlines: Outlines, lens: Lens) {
  points = outlines.shape.points
  rim = gpu.Buffer.of(List.filled_by(points.size + 1, k => shape.handle_at(points, k)))
  stamps = gpu.Buffer.of(outlines.stamps)
  camera = pass.camera
  pass.draw(
    :triangle_strip,
    rim.size * 2,
    stamps.size,
    :alpha,
    (corner, which) => {
      edge = try rim.items().get(corner / 2)
      depth = if corner % 2 == 0 { -lens.pixel } else { dust_width }
      at = (try stamps.items().get(which)).pose.place(edge.at - edge.outward * depth)
      (camera.project(at), Dust { at, depth })
    },
    (_, dust, which) => dust.color((try stamps.items().get(which)).color, lens),
  )
}

// One mood's color runs a little way into the next's.
fn stamps_of(trail: Trail, now: Ticks?) -> List<Stamp> {
  var stamps = List<Stamp>()
  for mark in trail.marks {
    own = srgb(color_of(mark.mood))
    color = own.mix(stamps.last()?.color.rgb() else own, 0.3)
    life = 1 - F32((now else mark.made) - mark.made) / mark_lifetime
    stamps.push(Stamp { pose: mark.pose, color: color.with_alpha(life * life.sqrt()) })
  }

  stamps
}

fn Dust.color(self, chalk: Rgba, lens: Lens) -> Rgba {
  line = lens.cover((@depth - 0.13).abs() - 0.13)
  dust = smoothstep(dust_width, 0, @depth) * lens.cover(-@depth)

  // Chalk catches unevenly on slate, and not at all on the nest's soil.
  on_slate = smoothstep(-3, 5, (@at - slab.nest).length() - slab.mound_radius)
  tooth = (0.6 + noise(@at * 2.5) * 0.8) * on_slate
  chalk.rgb().with_alpha(chalk.a * (line * 0.36 + dust * 0.06) * tooth)
}
