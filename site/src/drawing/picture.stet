// Draws the world from the floor up, and keeps on the GPU whatever hasn't changed.
import browser
import graphics { Frame }
import shading { Camera2d }
import ../world { World }
import ./relief { Relief }
import ./stone

// `carved` is the revision of the world that the relief shows.
pub type Picture { relief: Relief, carved: Int? = none }

pub fn Picture.new() -> Picture { Picture { relief: Relief() } }

pub fn Picture.draw(edit self, canvas: HTMLCanvasElement, world: World, camera: Camera2d) {
  if @carved != world.revision {
    @relief.carve(world.plan, world.rooms)
    @carved = world.revision
  }

  frame = Frame.new(canvas)
  (relief, pixel_mm) = (@relief, camera.size.y / F32(frame.height))
  frame.render_to_screen(shading.black, (edit pass) => {
    pass.camera = camera
    pass.fill(pixel => stone.floor_at(relief, pixel.position_2d(), pixel_mm))
    pass.fill_with_alpha(
      :premultiplied,
      pixel => stone.walls_at(relief, pixel.position_2d(), pixel_mm),
    )
  })
}
