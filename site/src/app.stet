// The page: it moves the world on, and draws it on each frame.
import browser
import gpu
import graphics
import shading { Vec2 }
import ./board
import ./drawing/picture { Picture }
import ./framing
import ./opening

var world = opening.first_world()
var screen: HTMLCanvasElement? = none
var has_gpu: Bool? = none

// A browser may take its GPU away, as after a long sleep, and then have none for a while.
task find_gpu {
  loop {
    @has_gpu = await gpu.start()
    if @has_gpu == true {
      await gpu.lost()
      @has_gpu = none
    }

    await sleep(2s)
  }
}

// Waits for the next frame, and returns the seconds since the last. A hidden tab gets no frames, so
// the gap is limited.
fn next_frame(edit last_frame: F64?) -> F64 {
  now = await Window.next_frame()
  min((now - (replace(edit last_frame, now) else now)) / 1000.0, 0.25)
}

task play {
  var last_frame: F64? = none
  loop {
    seconds = await next_frame(edit last_frame)
    @world.advance(seconds)
  }
}

// The world goes on without a GPU, and is drawn afresh when there's one again.
task draw {
  run while @has_gpu == true and @screen is some(canvas)

  var picture = Picture(@world), last_frame: F64? = none
  loop {
    seconds = await next_frame(edit last_frame)
    picture.update(@world, F32(seconds))
    graphics.resize_to_display(canvas)
    aspect = F32(canvas.width) / F32(max(canvas.height, 1))
    picture.draw(canvas, @world, framing.around(Vec2.zero(), board.size, aspect))
  }
}

view Page() {
  <main>
    <canvas
      role="img"
      aria-label="Dark rooms in a slab of sandstone, seen from above."
      on.mount={@screen = element}
    ></canvas>
    if @has_gpu == false { <p>"This page needs WebGPU."</p> }
  </main>
}
