// Draws the world or a replay, from the ground up.
import browser
import graphics { RenderPass }
import shading { Camera2d, black }
import ../colony/replay { Replay }
import ../colony/stroke { Stroke }
import ../colony/world { World }
import ../rules/roster { LoadId }
import ./ants
import ./chalk
import ./crackers { Stencil }
import ./ground
import ./light { Lens }
import ./obstacles
import ./sketch
import ./tableau { Tableau }

// This is all that's kept on the GPU, and a new Painter makes it again as it's needed.
pub type Painter { stencils: Map<LoadId, Stencil> = Map() }

pub fn Painter.new() -> Painter { Painter {} }

pub fn Painter.draw(
  edit self,
  canvas: HTMLCanvasElement,
  world: World,
  camera: Camera2d,
  stroke: Stroke?,
) {
  // Only the world throws stencils away, so that they needn't be cut again after a replay.
  shown = tableau.of_world(world)
  @stencils.retain((load, _) => shown.pieces.any(piece => piece.load == load))
  @paint(canvas, shown, camera, stroke)
}

pub fn Painter.draw_replay(edit self, canvas: HTMLCanvasElement, replay: Replay, camera: Camera2d) {
  @paint(canvas, tableau.of_replay(replay), camera, none)
}

fn Painter.paint(
  edit self,
  canvas: HTMLCanvasElement,
  shown: Tableau,
  camera: Camera2d,
  stroke: Stroke?,
) {
  for piece in shown.pieces {
    if not @stencils.has(piece.load) { @stencils[piece.load] = Stencil(piece.shape) }
  }

  frame = graphics.Frame.new(canvas)
  lens = Lens { pixel: camera.size.y / F32(frame.height), time: shown.time }
  frame.render_to_screen(black, (edit pass) => {
    pass.camera = camera
    ground.draw(edit pass, lens)
    for outlines in shown.chalk { chalk.draw(edit pass, outlines, lens) }
    obstacles.draw(edit pass, shown.obstacles, lens)
    for piece in shown.pieces {
      crackers.draw(edit pass, piece.cracker, @stencils[piece.load], lens)
    }

    shade_with_leaves(edit pass, lens)
    ants.draw(edit pass, shown.ants, lens)
    if stroke is some(drawn) { sketch.draw(edit pass, drawn, lens) }
  })
}

fn shade_with_leaves(edit pass: RenderPass, lens: Lens) {
  pass.fill_with_alpha(
    :multiply,
    pixel => light.through_leaves(pixel.position_2d(), lens.time).opaque(),
  )
}
