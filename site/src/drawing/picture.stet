// Draws the world from the floor up, and keeps on the GPU whatever hasn't changed.
import browser
import graphics { Frame, RenderPass }
import shading { Camera2d }
import ../household { Household, Stage }
import ../readout { Followed }
import ../world { World }
import ./ants { Figures }
import ./ink { Ink }
import ./relief { Relief }
import ./sparks { Sparks }
import ./spotlight
import ./stone
import ./style { Style }

// All that's drawn of one household, as it was on this beat.
type Layer { ink: Ink, figures: Figures, sparks: Sparks, beat: Int, ink_opacity: F32 }

fn Layer.new(household: Household) -> Layer {
  Layer {
    ink: Ink(household),
    figures: Figures(household),
    sparks: Sparks(household),
    beat: household.beat,
    ink_opacity: ink_opacity(household.stage()),
  }
}

fn Layer.update(edit self, household: Household, seconds: F32) {
  @ink.update(household, @beat != household.beat)
  if @beat != household.beat {
    (@figures, @sparks, @beat) = (Figures(household), Sparks(household), household.beat)
  }

  @ink_opacity = shading.mix(@ink_opacity, ink_opacity(household.stage()), min(seconds * 2, 1))
}

// Trails are dimmed while there's something to see on top of them.
table ink_opacity(stage: Stage?) -> F32 {
  :first_walk or :lifting or :deciding => 1
  :second_walk                         => 0.65
  :moving_in or :at_home               => 0.22
  :leaving or none                     => 0
}

// `carved` is the revision of the world that the relief shows. `veil` goes from 0 to 1 as
// everyone but the followed scout is dimmed.
pub type Picture { relief: Relief, layers: List<Layer>, carved: Int? = none, veil: F32 = 0 }

pub fn Picture.new(world: World) -> Picture {
  Picture { relief: Relief(), layers: world.colony.households.map(household => Layer(household)) }
}

// Catches up with the world, which has moved on by this much time.
pub fn Picture.update(edit self, world: World, is_veiled: Bool, seconds: F32) {
  if @carved != world.revision {
    @relief.carve(world.plan, world.rooms)
    @carved = world.revision
  }

  for k, household in world.colony.households { @layers[k].update(household, seconds) }
  @veil = shading.mix(@veil, if is_veiled { 1 } else { 0 }, min(seconds * 4, 1))
}

pub fn Picture.draw(
  self,
  canvas: HTMLCanvasElement,
  world: World,
  camera: Camera2d,
  followed: Followed?,
) {
  frame = Frame.new(canvas)
  pixel = camera.size.y / F32(frame.height)
  styles = world.colony.households.map(household => Style {
    color: shading.srgb(household.family.color),
    progress: world.progress_of(household.family),
    pixel,
  })

  frame.render_to_screen(shading.black, (edit pass) => {
    pass.camera = camera
    stone.draw_floor(edit pass, @relief, pixel)
    @draw_households(edit pass, styles, pixel)
    veil = shading.black.with_alpha(@veil * 0.78)
    pass.fill_with_alpha(:alpha, _ => veil)
    if followed is some(Followed { family, number })
        and world.colony.household(family).visit is some(visit) {
      scout = world.colony.household(family).scouts[number]
      opacity = shading.mix(spotlight.opacity_in(visit.room), 1, @veil)
      spotlight.draw(edit pass, scout, visit.room, styles[Int(family)], opacity)
    }

    stone.draw_walls(edit pass, @relief, pixel)
    for k, layer in @layers {
      layer.figures.draw_alarm(edit pass, @relief, styles[k])
      layer.ink.draw_lifted(edit pass, styles[k], layer.beat)
    }
  })
}

fn Picture.draw_households(self, edit pass: RenderPass, styles: [Style], pixel: F32) {
  for k, layer in @layers {
    if layer.ink_opacity > 0.01 { layer.ink.draw(edit pass, styles[k], layer.ink_opacity) }
  }

  stone.draw_hems(edit pass, @relief, pixel)
  for k, layer in @layers {
    layer.figures.draw(edit pass, styles[k])
    layer.sparks.draw(edit pass, styles[k])
  }
}
