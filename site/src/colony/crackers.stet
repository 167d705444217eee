// The crackers that the viewer adds, with the Cracker tool or with Try again.
import ../bakery/dough
import ../bakery/outline
import ../bakery/shape { Pose, Shape }
import ../rules/roster { LoadId }
import ./dropping
import ./refusal { Refusal }
import ./stroke { Stroke }
import ./world { World }

// With more than this, the colony would be spread too thin to lift any of them.
const most_crackers = 16

pub fn drop(edit world: World, stroke: Stroke) {
  drop_or_refuse(edit world, (edit it) => {
    (cracker, center) = if stroke.is_tap() {
      (dropping.next_from_the_box(edit it), stroke.path[0])
    } else {
      baked = dough.bake(stroke.path)
      (Shape(baked), outline.centroid(baked))
    }

    dropping.drop_near(edit it, cracker, Pose { center })
  })
}

// Drops the cracker of a journey that's in the logbook, as it lay when that journey began.
pub fn try_again(edit world: World, number: Int) {
  claim identical(world.yard.obstacles, old world.yard.obstacles)
  claim identical(world.roster, old world.roster) and identical(world.history, old world.history)

  // A refusal makes no row.
  claim if fails { identical(world.logbook, old world.logbook) }
  claim if old world.yard.loads.size >= 16 { fails }

  drop_or_refuse(edit world, (edit it) => {
    earlier = it.logbook.find(number) else panic("only a journey that's listed can be tried again")
    first = copy earlier.first()
    dropping.drop_near(edit it, first.shape, first.pose, origin: :again_of(number))
  })
}

// `try_to_drop` isn't called if the slab is full, so a tap then takes nothing from the box, and
// uses up none of the world's luck.
fn drop_or_refuse(edit world: World, try_to_drop: fn(edit World) -> LoadId?) {
  if world.yard.loads.size >= most_crackers { fail Refusal.too_many_crackers }
  if try_to_drop(edit world) is none { fail Refusal.no_room }
}
