// Draws the world, from the ground up.
import browser
import graphics { RenderPass }
import shading { Camera2d, black, saturate }
import ../colony/eating { meal_length }
import ../colony/haul { fall_length }
import ../colony/snapshot { Glimpse }
import ../colony/tools { Stroke }
import ../colony/world { World }
import ../rules/roster { LoadId }
import ../rules/yard { Load }
import ./ants
import ./chalk
import ./crackers { Cracker, Stencil }
import ./ground
import ./light { Lens }
import ./obstacles
import ./sketch

// This is all that's kept on the GPU, and a new Painter makes it again as it's needed.
pub type Painter { stencils: Map<LoadId, Stencil> = Map() }

pub fn Painter.new() -> Painter { Painter {} }

pub fn Painter.draw(
  edit self,
  canvas: HTMLCanvasElement,
  world: World,
  camera: Camera2d,
  stroke: Stroke?,
) {
  @cut_stencils(world)
  frame = graphics.Frame.new(canvas)
  lens = Lens { pixel: camera.size.y / F32(frame.height), time: world.time() }
  frame.render_to_screen(black, (edit pass) => {
    pass.camera = camera
    ground.draw(edit pass, lens)
    for _, trail in world.trails { chalk.draw(edit pass, trail, world.tick, lens) }
    obstacles.draw(edit pass, world.yard.obstacles, lens)
    @draw_crackers(edit pass, world, lens)
    pass.fill_with_alpha(
      :multiply,
      pixel => light.through_leaves(pixel.position_2d(), lens.time).opaque(),
    )
    ants.draw(edit pass, ants_outdoors(world), lens)
    if stroke is some(drawn) { sketch.draw(edit pass, drawn, lens) }
  })
}

fn ants_outdoors(world: World) -> List<Glimpse> {
  var outdoors = List<Glimpse>()
  for id, ant in world.ants {
    if ant.errand != :indoors { outdoors.push(Glimpse(ant, world.roster.holds[id])) }
  }

  outdoors
}

fn Painter.cut_stencils(edit self, world: World) {
  @stencils.retain((id, _) => world.hauls.has(id) or world.meals.any(meal => meal.load.id == id))
  for load in world.yard.loads { @cut_stencil(load) }
  for meal in world.meals { @cut_stencil(meal.load) }
}

fn Painter.cut_stencil(edit self, load: Load) {
  if not @stencils.has(load.id) { @stencils[load.id] = Stencil(load.shape) }
}

fn Painter.draw_crackers(self, edit pass: RenderPass, world: World, lens: Lens) {
  for meal in world.meals {
    eaten = F32(world.tick - meal.began) / meal_length
    cracker = Cracker { flavor: meal.flavor, pose: meal.load.pose, eaten: eaten * eaten }
    crackers.draw(edit pass, cracker, @stencils[meal.load.id], lens)
  }

  for load in world.yard.loads {
    haul = world.hauls[load.id]
    fallen = 1 - F32(haul.falling) / fall_length
    cracker = Cracker { flavor: haul.flavor, pose: load.pose, height: 1 - fallen * fallen }
    crackers.draw(edit pass, cracker, @stencils[load.id], lens)
  }
}
