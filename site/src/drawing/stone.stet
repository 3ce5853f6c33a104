// The look of the sandstone, of the dark floors that are dug in it, and of what stands on them.
import graphics { RenderPass }
import shading { Rgb, Rgba, Vec2, abs, noise, saturate, sin, smoothstep, srgb, vec2 }
import ../board
import ./relief { Relief }
import ./shares { mat_edge, partition_edge, rock_edge }

const pale_stone = srgb(0xab8b68)
const red_stone = srgb(0x875c48)
const dark_floor = srgb(0x12101c)
const felt = srgb(0x34405c)
const stitching = srgb(0xb8c4e0)
const chalk = srgb(0xf0e6d0)

// The light comes from the top left.
const toward_light = vec2(-0.55, -0.8)

// How much of a pixel is on the high side of an edge in the relief. `pixel` is its width in mm.
fn coverage(value: F32, level: F32, pixel: F32) -> F32 {
  smoothstep(-0.4, 0.4, (value - level) / pixel)
}

pub fn draw_floor(edit pass: RenderPass, relief: Relief, pixel: F32) {
  pass.fill(fragment => floor_at(relief, fragment.position_2d(), pixel))
}

// A mat's hem is drawn over the trails, so that it can be seen before it's lifted.
pub fn draw_hems(edit pass: RenderPass, relief: Relief, pixel: F32) {
  pass.fill_with_alpha(:alpha, fragment => {
    mat = relief.at(fragment.position_2d()).mat
    stitching.with_alpha(
      coverage(-abs(mat - mat_edge), -0.022, pixel) * 0.7 + coverage(mat, mat_edge, pixel) * 0.025
    )
  })
}

pub fn draw_walls(edit pass: RenderPass, relief: Relief, pixel: F32) {
  pass.fill_with_alpha(:premultiplied, fragment => walls_at(relief, fragment.position_2d(), pixel))
}

fn floor_at(relief: Relief, place: Vec2, pixel: F32) -> Rgb {
  here = relief.at(place)
  lit = smoothstep(0.3, 0.9, relief.at(place + toward_light * 1.2).depth)
  bare = dark_floor * (0.8 + noise(place * 0.9) * 0.4)
  weave = sin(place.x * 5 + place.y * 5) * sin(place.x * 5 - place.y * 5)
  bare.mix(felt * (0.9 + weave * 0.25), coverage(here.mat, mat_edge, pixel)) * (0.45 + lit * 0.55)
}

// What stands over the ants: the partitions, and the rock itself. The color is premultiplied.
fn walls_at(relief: Relief, place: Vec2, pixel: F32) -> Rgba {
  here = relief.at(place)
  shaded = relief.at(place + toward_light * 0.7).partition
  var color = shading.black.opaque() * (shaded * 0.7)
  color = color.mix(
    (chalk * (0.6 + shaded * 0.35)).opaque(),
    coverage(here.partition, partition_edge, pixel),
  )
  color.mix(rock_at(relief, place, pixel).opaque(), 1 - coverage(here.hollow, rock_edge, pixel))
}

fn rock_at(relief: Relief, place: Vec2, pixel: F32) -> Rgb {
  bedding = place.y + place.x * 0.3 + noise(place * 0.025) * 34 + noise(place * 0.11) * 3
  bands = noise(vec2(bedding * 0.09, 0)) * 0.7 + noise(vec2(bedding * 0.7, 9)) * 0.3

  // Rotating the noise hides its grid. The finest grain shows only from close by.
  sand = (noise(place.rotate(vec2(7, 5))) - 0.5) * smoothstep(0.15, 0.03, pixel) * 0.22
  grain =
    sand + noise(place.rotate(vec2(1.2, 2.6))) * 0.1 + noise(place.rotate(vec2(0.5, 0.3))) * 0.06

  // The rock rounds off toward each hollow, so its far lip catches the light.
  depth = relief.at(place).depth
  slope = relief.at(place + toward_light * 0.5).depth - depth
  light = (0.9 + grain + slope * 5) * (1 - saturate(depth) * 0.55)
  red_stone.mix(pale_stone, smoothstep(0.25, 0.7, bands)) * light * edge_shade(place)
}

// The slab falls away into shadow where it can't be dug.
fn edge_shade(place: Vec2) -> F32 {
  beyond =
    ((place - board.center).map(abs) - board.size / 2 + 8).map(side => max(side, 0)).length() - 8
  1
    - smoothstep(-14, 0, beyond) * 0.2
    - smoothstep(-0.5, 1.5, beyond) * 0.4
    - smoothstep(0, 30, beyond) * 0.3
}
