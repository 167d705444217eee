// The canvas, and the loop that moves the world on and draws it at each frame.
import browser
import gpu
import graphics
import shading { vec2 }
import extra/zoomable/buttons
import ../picture/painter { Painter }
import ./hand
import ./legend { Legend }
import ./session
import ./sight
import ./tags { Tags }
import ./viewport { closest_zoom }

var screen: HTMLCanvasElement? = none
var has_gpu: Bool? = none

// A browser may take its GPU away, as after a long sleep, and then have none for a while.
task find_gpu {
  loop {
    @has_gpu = await gpu.start()
    if @has_gpu == true {
      await gpu.lost()
      @has_gpu = none
    }

    await sleep(2s)
  }
}

task play {
  run while @has_gpu == true and @screen is some(canvas)
  restart on session.seed

  var artist = Painter(), last_frame = await Window.next_frame()
  loop {
    now = await Window.next_frame()
    session.advance((now - last_frame) / 1000)
    last_frame = now

    graphics.resize_to_display(canvas)
    sight.fit_to(vec2(F32(canvas.client_width), F32(canvas.client_height)))
    if session.replay is some(replay) {
      artist.draw_replay(canvas, replay, sight.current.camera())
    } else {
      artist.draw(canvas, session.current, sight.current.camera(), hand.stroke)
    }
  }
}

pub view Stage() {
  <div class="stage" class.replaying={session.is_watching}>
    <canvas
      role="img"
      aria-label="Ants carry crackers between pebbles and walls, to their nest on a slab of slate."
      tabindex="0"
      on.mount={@screen = element}
      on.pointerdown={hand.press(event)}
      on.pointermove={hand.move(event)}
      on.pointerup={hand.lift(event)}
      on.pointercancel={hand.cancel(event)}
      on.pointerleave={hand.leave()}
      on.wheel.prevent={sight.turn_wheel(event)}
      on.contextmenu={event.prevent_default()}
      on.keydown={sight.steer_by_key(event)}
    ></canvas>
    if @has_gpu == true and not session.is_watching { <Tags/> }
    <Legend/>
    <buttons.Buttons
      can_zoom_in={sight.current.zoom < closest_zoom}
      can_zoom_out={sight.current.zoom > 1}
      on.zoom={sight.zoom_by(value)}
    />
    if @has_gpu == false { <p role="alert">"This page needs a browser with WebGPU."</p> }
  </div>
}
