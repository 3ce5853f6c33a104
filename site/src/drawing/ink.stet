// A household's scent trails, as fine colored threads.
import gpu
import graphics { RenderPass }
import shading { Rgb, Vec2, cos, random, rgb, saturate, sin, smoothstep, vec2 }
import ../board
import ../geometry { Segment }
import ../household { Household, scout_count, wisp_beats }
import ./strands { Strand }
import ./style { Style }

// `rank` is the scout's place in the order of drawing. A thread that's growing is still being laid.
data Thread { from: Vec2, to: Vec2, rank: u32, is_growing: Bool }

// A thread that was lifted this many beats ago.
data LiftedThread { thread: Thread, age: F32 }

// `scent_changes` is the household's count of them when the threads were last gathered.
pub type Ink { threads: gpu.Buffer<Thread>, lifted: gpu.Buffer<LiftedThread>, scent_changes: Int }

pub fn Ink.new(household: Household) -> Ink {
  var threads = List<Thread>()
  for rank in 0..scout_count {
    scout = household.scouts[shuffled(rank)]
    for k, mark in scout.survey.trail {
      is_growing = scout.walking == :first and k == scout.survey.trail.size - 1
      if mark.is_scented { threads.push(thread_along(mark.line, rank, is_growing)) }
    }
  }

  lifted = household.wisps.sorted_by(wisp => shuffled(wisp.scout)).map(wisp => LiftedThread {
    thread: thread_along(wisp.line, shuffled(wisp.scout), false),
    age: F32(household.beat - wisp.lifted_on),
  })

  Ink {
    threads: gpu.Buffer.of(threads),
    lifted: gpu.Buffer.of(lifted),
    scent_changes: household.scent_changes,
  }
}

pub fn Ink.is_up_to_date(self, household: Household) -> Bool {
  @scent_changes == household.scent_changes
}

// Turns a scout's number into her rank, or back again. It spreads the brightest trails through the
// file of scouts, so that some of them arrive early.
fn shuffled(number: Size) -> Size { number * 106 % scout_count }

expect List.filled_by(scout_count, k => k).all(k => shuffled(shuffled(k)) == k)

fn thread_along(line: Segment, rank: Size, is_growing: Bool) -> Thread {
  Thread {
    from: board.place_of(line.from),
    to: board.place_of(line.to),
    rank: u32(rank),
    is_growing,
  }
}

// The trails cover a floor many times over, and would be a flat wash if they were equally bright.
// So most are dim, and a few bright ones are drawn over them. Each scout has a hue of her own.
fn Thread.color(self, family_color: Rgb) -> Rgb {
  height = @height()
  brightness = 0.03 + height.pow(12) * 0.13 + height.pow(50) * 0.95
  turn_hue(family_color, (random(@rank) - 0.5) * 0.95) * brightness + height.pow(130) * 0.22
}

fn Thread.height(self) -> F32 { F32(@rank + 1) / scout_count }

// Rotates a color around the grays, by an angle in radians.
fn turn_hue(color: Rgb, angle: F32) -> Rgb {
  gray = (color.r + color.g + color.b) / 3
  across = rgb(color.b - color.g, color.r - color.b, color.g - color.r) * 0.577
  ((color - gray) * cos(angle) + across * sin(angle) + gray).max(color * 0.25)
}

pub fn Ink.draw(self, edit pass: RenderPass, style: Style, opacity: F32) {
  threads = @threads.items()
  strands.draw(edit pass, threads.size, style.pixel, k => {
    thread = threads[k]
    tip = if thread.is_growing { thread.from.mix(thread.to, style.progress) } else { thread.to }
    color = (thread.color(style.color) * opacity).with_alpha(smoothstep(0, 0.3, opacity))
    Strand { from: thread.from, to: tip, radius: 0.045, color }
  })
}

// Lifted threads rise in one piece, ripple like a cloth, and fade from the dimmest up.
pub fn Ink.draw_lifted(self, edit pass: RenderPass, style: Style) {
  lifted = @lifted.items()
  strands.draw(edit pass, lifted.size, style.pixel, k => {
    (thread, rise) = (lifted[k].thread, lifted[k].rise(style.progress))
    lifespan = 0.3 + thread.height().pow(12) * 0.7
    color = (thread.color(style.color) * (1 + rise * 4)).with_alpha(smoothstep(lifespan, 0, rise))
    Strand { from: raised(thread.from, rise), to: raised(thread.to, rise), radius: 0.045, color }
  })
}

fn LiftedThread.rise(self, progress: F32) -> F32 { saturate((@age + progress) / wisp_beats) }

fn raised(place: Vec2, rise: F32) -> Vec2 {
  ripple = vec2(sin(place.y * 0.3 + rise * 7), sin(place.x * 0.35 + rise * 9))
  place + (vec2(6, -15) + ripple * 2) * rise
}
