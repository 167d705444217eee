// Draws the world or a replay, from the ground up.
import browser
import graphics { RenderPass }
import shading { Camera2d, black, saturate }
import ../bakery/shape { Shape }
import ../colony/eating { meal_length }
import ../colony/journey
import ../colony/replay { Replay }
import ../colony/snapshot { Glimpse }
import ../colony/stroke { Stroke }
import ../colony/ticks { tick_seconds }
import ../colony/world { World }
import ../rules/roster { LoadId }
import ./ants
import ./chalk
import ./crackers { Cracker, Stencil }
import ./ground
import ./light { Lens }
import ./obstacles
import ./sketch

// This is all that's kept on the GPU, and a new Painter makes it again as it's needed.
pub type Painter { stencils: Map<LoadId, Stencil> = Map() }

pub fn Painter.new() -> Painter { Painter {} }

pub fn Painter.draw(
  edit self,
  canvas: HTMLCanvasElement,
  world: World,
  camera: Camera2d,
  stroke: Stroke?,
) {
  @cut_stencils(world)
  frame = graphics.Frame.new(canvas)
  lens = Lens { pixel: camera.size.y / F32(frame.height), time: world.time() }
  frame.render_to_screen(black, (edit pass) => {
    pass.camera = camera
    ground.draw(edit pass, lens)
    for _, trail in world.trails { chalk.draw(edit pass, trail, world.tick, lens) }
    obstacles.draw(edit pass, world.yard.obstacles, lens)
    @draw_crackers(edit pass, world, lens)
    shade_with_leaves(edit pass, lens)
    ants.draw(edit pass, ants_outdoors(world), lens)
    if stroke is some(drawn) { sketch.draw(edit pass, drawn, lens) }
  })
}

pub fn Painter.draw_replay(edit self, canvas: HTMLCanvasElement, replay: Replay, camera: Camera2d) {
  (trip, seen) = (replay.journey, replay.snapshot())
  load = journey.load_of(trip.number)
  @cut_stencil(load, seen.shape)
  frame = graphics.Frame.new(canvas)
  lens = Lens { pixel: camera.size.y / F32(frame.height), time: F32(replay.age()) * tick_seconds }
  frame.render_to_screen(black, (edit pass) => {
    pass.camera = camera
    ground.draw(edit pass, lens)
    chalk.draw(edit pass, replay.chalk(), none, lens)
    obstacles.draw(edit pass, seen.obstacles, lens)
    cracker = Cracker { flavor: trip.flavor, pose: seen.pose }
    crackers.draw(edit pass, cracker, @stencils[load], lens)
    shade_with_leaves(edit pass, lens)
    ants.draw(edit pass, seen.carriers, lens)
  })
}

fn shade_with_leaves(edit pass: RenderPass, lens: Lens) {
  pass.fill_with_alpha(
    :multiply,
    pixel => light.through_leaves(pixel.position_2d(), lens.time).opaque(),
  )
}

fn ants_outdoors(world: World) -> List<Glimpse> {
  var outdoors = List<Glimpse>()
  for id, ant in world.ants {
    if ant.errand != :indoors { outdoors.push(Glimpse(ant, world.roster.holds[id])) }
  }

  outdoors
}

fn Painter.cut_stencils(edit self, world: World) {
  @stencils.retain((id, _) => world.hauls.has(id) or world.meals.any(meal => meal.load.id == id))
  for load in world.yard.loads { @cut_stencil(load.id, load.shape) }
  for meal in world.meals { @cut_stencil(meal.load.id, meal.load.shape) }
}

fn Painter.cut_stencil(edit self, load: LoadId, cracker: Shape) {
  if not @stencils.has(load) { @stencils[load] = Stencil(cracker) }
}

fn Painter.draw_crackers(self, edit pass: RenderPass, world: World, lens: Lens) {
  for meal in world.meals {
    eaten = F32(world.tick - meal.began) / meal_length
    cracker = Cracker { flavor: meal.flavor, pose: meal.load.pose, eaten: eaten * eaten }
    crackers.draw(edit pass, cracker, @stencils[meal.load.id], lens)
  }

  for load in world.yard.loads {
    haul = world.hauls[load.id]
    cracker = Cracker { flavor: haul.flavor, pose: load.pose, height: haul.fall.height() }
    crackers.draw(edit pass, cracker, @stencils[load.id], lens)
  }
}
