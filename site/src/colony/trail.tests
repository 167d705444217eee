import shading { direction, vec2 }
import ../bakery/recipes { Recipe }

test "a load leaves a mark when it moves, turns or changes its mood, and the mark fades" {
  var trail = Trail { shape: Frozen.of(Recipe.square.bake()) }
  turned = Pose { center: vec2(3, 0), facing: direction(0.3) }
  trail.follow(Mark { pose: Pose { center: vec2(0, 0) }, mood: :led, made: 0 })
  trail.follow(Mark { pose: Pose { center: vec2(2, 0) }, mood: :led, made: 1 })
  trail.follow(Mark { pose: Pose { center: vec2(3, 0) }, mood: :led, made: 2 })
  trail.follow(Mark { pose: turned, mood: :led, made: 3 })
  trail.follow(Mark { pose: turned, mood: :arguing, made: 4 })
  expect trail.marks.map(mark => mark.made) == [0, 2, 3, 4]

  trail.fade(3_002)
  expect trail.marks.map(mark => mark.made) == [3, 4]
}
