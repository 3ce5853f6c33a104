// The page: it draws the world on each frame.
import browser
import gpu
import graphics
import shading { Vec2 }
import ./board
import ./drawing/picture { Picture }
import ./framing
import ./scenes { Scene }
import ./world { World }

var screen: HTMLCanvasElement? = none
var has_gpu: Bool? = none

// A browser may take its GPU away, as after a long sleep, and then have none for a while.
task find_gpu {
  loop {
    @has_gpu = await gpu.start()
    if @has_gpu == true {
      await gpu.lost()
      @has_gpu = none
    }

    await sleep(2s)
  }
}

task play {
  run while @has_gpu == true and @screen is some(canvas)

  world = World(Scene.gallery.plan())
  var picture = Picture()
  loop {
    _ = await Window.next_frame()
    graphics.resize_to_display(canvas)
    aspect = F32(canvas.width) / F32(max(canvas.height, 1))
    picture.draw(canvas, world, framing.around(Vec2.zero(), board.size, aspect))
  }
}

view Page() {
  <main>
    <canvas
      role="img"
      aria-label="Dark rooms in a slab of sandstone, seen from above."
      on.mount={@screen = element}
    ></canvas>
    if @has_gpu == false { <p>"This page needs WebGPU."</p> }
  </main>
}
