// The view of the slab that the page is showing, and the ways to move it. A replay has a view of
// its own, and the world's is put aside until it's over.
import shading { Vec2 }
import extra/gestures { Motion }
import ./session
import ./viewport { Viewport }

pub var current = Viewport()

// While `current` is a replay's, this has the journey that it's of, and the world's view.
data Aside { journey: Int, of_world: Viewport }
var aside: Aside? = none

// This is called at each frame, with the size of the picture. A replay may lie outside the view, as
// it often does on a phone, so the view takes it in when it opens or the picture's size changes.
pub fn fit_to(window: Vec2) {
  watched = session.replay?.journey.number
  if watched != @aside?.journey {
    return_to_world()
    if watched is some(journey) { @aside = Aside { journey, of_world: @current } }
    refit(window)
  } else if window != @current.window {
    refit(window)
  }
}

// Each replay starts from the world's view, even one that follows straight on from another.
fn return_to_world() {
  if @aside.take() is some(kept) { @current = kept.of_world }
}

fn refit(window: Vec2) {
  @current.resize(window, is_upright: is_held_upright())
  if session.replay?.corners() is some((top_left, bottom_right)) {
    @current.take_in(top_left, bottom_right)
  }
}

// This goes by the browser's whole window, which nothing on the page can change. One that's nearly
// square doesn't count, since the bars above and below leave it a wide picture.
fn is_held_upright() -> Bool {
  (width, height) = Window.size()
  height > width * 6 / 5
}

// ## Moving it

pub fn follow(motion: Motion) { @current.follow(motion) }

pub fn turn_wheel(event: PointerEvent) { follow(gestures.wheel(event, always_zooms: true)) }

pub fn zoom_by(scale: F64) {
  middle = @current.window.to_f64() / 2
  follow(Motion { x: middle.x, y: middle.y, scale })
}

pub fn steer_by_key(event: KeyEvent) {
  window = @current.window.to_f64()
  if gestures.key(event, window.x, window.y) is some(motion) { follow(motion) }
}
