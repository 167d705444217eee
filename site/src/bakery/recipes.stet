// The crackers that fall by themselves. Each is a stroke, which is baked just as a person's is.
import math { pi, tau }
import shading { Vec2, cos, direction, sin, vec2 }
import ./dough
import ./shape { Shape }

pub type Recipe = round | square | wedge | star | fish | heart | crescent | squiggle | elbow | tee

pub fn Recipe.bake(self, scale: F32 = 1) -> Shape {
  Shape(dough.bake(@stroke().map(point => point * scale)))
}

fn Recipe.stroke(self) -> List<Vec2> {
  match self {
    :round => curve(turn => direction(turn) * (10.5 + cos(turn * 9) * 0.9))
    :square => [vec2(-9, -9), vec2(9, -9), vec2(9, 9), vec2(-9, 9), vec2(-9, -9)]
    :wedge => [vec2(-11, -9), vec2(14, 0), vec2(-11, 9), vec2(-11, -9)]
    :star => List.filled_by(11, k => direction(F32(k) * tau / 10) * F32(13 - k % 2 * 8))
    :fish => curve(turn => vec2(cos(turn) - sin(turn).powi(2) * 0.7, sin(turn * 2) * 0.5) * 12)
    :heart => curve(heart_at)
    :crescent =>
      curve(turn => vec2(sin(turn).abs() * if turn < pi { 13 } else { 7 }, cos(turn) * 13))
    :squiggle => curve(turn => vec2(turn * 5.5, sin(turn) * 6))
    :elbow => [vec2(0, -22), vec2(0, 0), vec2(17, 0)]
    :tee => [vec2(0, -11), vec2(0, 11), vec2(0, 0), vec2(27, 0), vec2(27, -3), vec2(27, 3)]
  }
}

fn heart_at(turn: F32) -> Vec2 {
  vec2(12 * sin(turn).powi(3), 4 * cos(turn * 2) + 1.5 * cos(turn * 3) - 9.5 * cos(turn))
}

// The path that a point follows as an angle goes once around.
fn curve(point_at: fn(F32) -> Vec2) -> List<Vec2> {
  List.filled_by(73, k => point_at(F32(k) * tau / 72))
}
