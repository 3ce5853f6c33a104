// The one scout whom the viewer is following: both of her walks, and a ring for each crossing.
import gpu
import graphics { RenderPass }
import shading { Quad, Rgba, Vec2, abs, mix, rgba, saturate }
import ../board
import ../geometry { Segment }
import ../rooms { Room }
import ../scout { Scout }
import ./ants
import ./sparks
import ./strands { Strand }
import ./style { Style, ample_area, line_coverage }

const scent = rgba(1, 1, 1, 1)
const footsteps = rgba(1, 0.62, 0.05, 1)
const casing = rgba(0, 0, 0, 0.75)

data Ring { at: Vec2, radius: F32, color: Rgba, opacity: F32 }

// How strongly to draw her walks while the whole board is in view. They would hide a small room.
pub fn opacity_in(room: Room) -> F32 { saturate(F32(room.area()) / ample_area).powi(2) }

// The radii of a walk's line, of its casing and of a crossing's ring, in millimeters.
data Pen { line: F32, casing: F32, ring: F32 }

// One click digs no more than this many square millimeters.
const tiny_area = 100

// The smaller a room is, the more crossings it has, and the more a closer look magnifies them. So
// the pen narrows as the room shrinks, until it's no more than a few points of the view. A point is
// one pixel in a window of 1280 by 720.
fn pen_for(area: Size, view_height: F32, pixel: F32) -> Pen {
  point = view_height / 640
  ampleness = saturate(F32(area - tiny_area) / F32(ample_area - tiny_area))
  Pen {
    line: max(narrowed(0.075, 0.9 * point, ampleness), pixel * 0.6),
    casing: max(narrowed(0.165, 1.4 * point, ampleness), pixel * 1.32),
    ring: narrowed(0.42, 3.6 * point, ampleness),
  }
}

// It's never more than `full`, so nothing changes while the whole board is in view.
fn narrowed(full: F32, fine: F32, ampleness: F32) -> F32 { mix(min(fine, full), full, ampleness) }

// `opacity` is that of her walks and crossings. She herself always shows.
pub fn draw(edit pass: RenderPass, scout: Scout, room: Room, style: Style, opacity: F32) {
  pen = pen_for(room.area(), pass.camera.size.y, style.pixel)
  radius = pen.line
  walks = strands_of(scout, radius, style.progress)

  // A dark casing sets her walks off from the tangle under them.
  cased = walks.map(strand => Strand { ..strand, radius: pen.casing, color: casing }) + walks
  buffer = gpu.Buffer.of(cased)
  strands.draw(edit pass, cased.size, style.pixel, k => {
    strand = buffer.items()[k]
    Strand { ..strand, color: strand.color.rgb().with_alpha(strand.color.a * opacity) }
  })

  pass.draw_quads(
    gpu.Buffer.of(rings_of(scout, pen.ring, style.progress, opacity)),
    :premultiplied,
    ring => Quad.square(ring.at, ring.radius + radius * 4),
    (pixel, ring) => {
      distance = abs((pixel.position_2d() - ring.at).length() - ring.radius)
      edge = casing * line_coverage(distance, radius * 2, style.pixel)
      edge.mix(ring.color, line_coverage(distance, radius, style.pixel)) * ring.opacity
    },
  )
  ants.draw_alone(edit pass, scout.ant, style)
}

// Her trail is drawn only where it still has scent. Her second walk leaves none, and is dashed.
fn strands_of(scout: Scout, radius: F32, progress: F32) -> List<Strand> {
  var all = List<Strand>()
  (trail, second_walk) = (scout.survey.trail, scout.survey.second_walk)
  for k, mark in trail {
    end: F32 = if scout.walking == :first and k == trail.size - 1 { progress } else { 1 }
    if mark.is_scented { all.push(part_of(mark.line, 0, end, radius, scent)) }
  }

  for k, stride in second_walk {
    end: F32 = if scout.walking == :second and k == second_walk.size - 1 { progress } else { 1 }
    for start in [F32(0), 0.5] {
      if start < end {
        all.push(part_of(stride, start, min(start + 0.36, end), radius, footsteps))
      }
    }
  }

  all
}

fn part_of(line: Segment, start: F32, end: F32, radius: F32, color: Rgba) -> Strand {
  (from, to) = (board.place_of(line.from), board.place_of(line.to))
  Strand { from: from.mix(to, start), to: from.mix(to, end), radius, color }
}

// The last ring is around the scout herself.
fn rings_of(scout: Scout, radius: F32, progress: F32, opacity: F32) -> List<Ring> {
  var rings = scout.survey.crossings.map(crossing => Ring {
    at: sparks.place_of(crossing, scout.survey),
    radius,
    color: rgba(1, 0.04, 0.1, 1),
    opacity,
  })

  rings.push(Ring {
    at: scout.ant.from.mix(scout.ant.at, progress),
    radius: 1.7,
    color: scent,
    opacity: 1,
  })

  rings
}
