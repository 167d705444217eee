// Shows what a stroke will do, while it's still being drawn.
import gpu
import graphics { RenderPass }
import shading { Quad, Rgba, Vec2, srgb }
import ../bakery/outline
import ../colony/doors
import ../colony/eraser
import ../colony/pebbles
import ../colony/slab
import ../colony/stroke { Circle, Stroke }
import ./light { Lens }

pub fn draw(edit pass: RenderPass, stroke: Stroke, lens: Lens) {
  match stroke.tool {
    :cracker => dab(edit pass, along(stroke.path, 2.5), srgb(0xfbe9c0).opaque(), lens)
    :wall => dab(edit pass, along(stroke.path, slab.wall_radius), srgb(0xc46a48).opaque(), lens)
    :door => dab(edit pass, [doors.circle_of(stroke)], srgb(0x6dffb4).with_alpha(0.35), lens)
    :pebble => dab(edit pass, [pebbles.circle_of(stroke)], srgb(0xd9d0c0).with_alpha(0.6), lens)
    :erase =>
      dab(edit pass, along(stroke.path, eraser.radius), srgb(0xff8fb0).with_alpha(0.04), lens)
  }
}

fn along(path: [Vec2], radius: F32) -> List<Circle> {
  outline.resample(path, 0.7).map(center => Circle { center, radius })
}

fn dab(edit pass: RenderPass, circles: [Circle], color: Rgba, lens: Lens) {
  pass.draw_quads(
    gpu.Buffer.of(circles),
    :alpha,
    circle => Quad.square(circle.center, circle.radius + lens.pixel),
    (pixel, circle) => {
      distance = (pixel.position_2d() - circle.center).length() - circle.radius
      color.rgb().with_alpha(color.a * lens.cover(distance))
    },
  )
}
