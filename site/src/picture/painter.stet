// Draws the world, from the ground up.
import browser
import graphics
import shading { Camera2d, black }
import ../colony/world { World }
import ./ground
import ./light { Lens }
import ./obstacles

pub fn draw(canvas: HTMLCanvasElement, world: World, camera: Camera2d) {
  frame = graphics.Frame.new(canvas)
  lens = Lens { pixel: camera.size.y / F32(frame.height), time: world.time() }
  frame.render_to_screen(black, (edit pass) => {
    pass.camera = camera
    ground.draw(edit pass, lens)
    obstacles.draw(edit pass, world.yard.obstacles, lens)
    pass.fill_with_alpha(
      :multiply,
      pixel => light.through_leaves(pixel.position_2d(), lens.time).opaque(),
    )
  })
}
