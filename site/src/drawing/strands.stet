// Thin smooth lines, by the hundred thousand. They're drawn as one long list of triangles, so that
// a line's color is worked out at its corners and not for each pixel.
import graphics { RenderPass }
import shading { Rgba, Vec2, abs }
import ./style { line_coverage }

pub data Strand { from: Vec2, to: Vec2, radius: F32, color: Rgba }

// `across` is the distance from the middle of the strand, which is negative on one side.
data Corner { color: Rgba, across: F32, radius: F32 }

// Two triangles, as how far each corner is along the strand and to the side of it.
const corners: [(F32, F32); 6] = [(0, -1), (0, 1), (1, -1), (1, -1), (0, 1), (1, 1)]

// No strand is drawn much thinner than a pixel, or it would flicker.
pub fn draw(edit pass: RenderPass, count: Size, pixel: F32, strand_at: pure fn(Size) -> Strand) {
  camera = pass.camera
  pass.draw(
    :triangles,
    count * 6,
    1,
    :alpha,
    (vertex, _) => {
      (strand, (along, side)) = (strand_at(vertex / 6), corners[vertex % 6])
      radius = max(strand.radius, pixel * 0.42)
      across = side * (radius + pixel * 0.5)
      sideways = (strand.to - strand.from).normalize_or_zero().perpendicular()
      place = strand.from.mix(strand.to, along) + sideways * across
      (camera.project(place), Corner { color: strand.color, across, radius })
    },
    (_, corner, _) => {
      coverage = line_coverage(abs(corner.across), corner.radius, pixel)
      corner.color.rgb().with_alpha(corner.color.a * coverage)
    },
  )
}
