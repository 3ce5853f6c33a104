// A household's scent trails, as fine colored threads.
import graphics { RenderPass }
import shading { Rgb, Vec2, cos, random, rgb, saturate, sin, smoothstep, vec2 }
import ../household { Household, scout_count, wisp_beats }
import ./strands { Strand }
import ./style { Style }
import ./threads { Packing, Thread, Threads }

const thread_radius: F32 = 0.045

// Each scout has a row of `strides` slots in `packing`, of which she has `filled` so many. The ink
// was begun on the beat `begun_on`, after this many of the household's `scent_changes`.
pub type Ink {
  packing: Packing,
  strides: Size,
  filled: List<Size>,
  on_floor: Threads,
  lifted: Threads,
  begun_on: Int,
  scent_changes: Int,
}

pub fn Ink.new(household: Household) -> Ink {
  strides: Size = if household.visit is some(visit) { visit.strides } else { 0 }
  var ink = Ink {
    packing: Packing(scout_count * strides),
    strides,
    filled: List.filled(scout_count, 0),
    on_floor: Packing(0).send(),
    lifted: lifted_threads(household),
    begun_on: household.beat,
    scent_changes: household.scent_changes,
  }

  if household.visit is not none { ink.add_new_marks(household) }
  ink
}

// Going over every mark takes milliseconds, so it's only done when some have been taken away, or
// the rows have to be of another length.
pub fn Ink.update(edit self, household: Household, is_new_beat: Bool) {
  is_resized = household.visit is some(visit) and visit.strides != @strides
  if is_resized or @scent_changes != household.scent_changes {
    self = Ink(household)
  } else if is_new_beat and household.stage() == :first_walk {
    @add_new_marks(household)
  }
}

// A thread's time is 0 while it's being laid, and 1 once it's finished. So each scout's last thread
// is written again.
fn Ink.add_new_marks(edit self, household: Household) {
  for number, scout in household.scouts {
    (trail, rank) = (scout.survey.trail, rank_of(number))
    finished = trail.size - (if scout.walking == :first { 1 } else { 0 })
    for k in max(@filled[number] - 1, 0)..trail.size {
      time: u16 = if k < finished { 1 } else { 0 }
      if trail[k].is_scented {
        @packing.set(rank * @strides + k, trail[k].line, u16(rank), time)
      }
    }

    @filled[number] = trail.size
  }

  @on_floor = @packing.send()
}

// A thread's time is how many beats ago it was lifted.
fn lifted_threads(household: Household) -> Threads {
  wisps = household.wisps.sorted_by(wisp => rank_of(wisp.scout))
  var packing = Packing(wisps.size)
  for slot, wisp in wisps {
    packing.set(slot, wisp.line, u16(rank_of(wisp.scout)), u16(household.beat - wisp.lifted_on))
  }

  packing.send()
}

// A scout's rank. The brightest trails are spread through the file of scouts, so that some of them
// arrive early.
fn rank_of(number: Size) -> Size { number * 106 % scout_count }

expect Set.of(List.filled_by(scout_count, rank_of)).size == scout_count

pub fn Ink.draw(self, edit pass: RenderPass, style: Style, opacity: F32) {
  strands.draw(edit pass, @on_floor.count(), style.pixel, k => {
    thread = @on_floor.at(k)
    tip = thread.from.mix(thread.to, max(style.progress, F32(thread.time)))
    color = (color_of(thread, style.color) * opacity).with_alpha(smoothstep(0, 0.3, opacity))
    Strand { from: thread.from, to: tip, radius: thread_radius, color }
  })
}

// Lifted threads rise in one piece, ripple like a cloth, and fade from the dimmest up.
pub fn Ink.draw_lifted(self, edit pass: RenderPass, style: Style, beat: Int) {
  if beat - @begun_on >= wisp_beats { return }
  beats_since = F32(beat - @begun_on) + style.progress
  strands.draw(edit pass, @lifted.count(), style.pixel, k => {
    thread = @lifted.at(k)
    rise = saturate((F32(thread.time) + beats_since) / wisp_beats)
    lifespan = 0.3 + height_of(thread).pow(12) * 0.7
    color =
      (color_of(thread, style.color) * (1 + rise * 4)).with_alpha(smoothstep(lifespan, 0, rise))
    Strand {
      from: raised(thread.from, rise),
      to: raised(thread.to, rise),
      radius: thread_radius,
      color,
    }
  })
}

fn raised(place: Vec2, rise: F32) -> Vec2 {
  ripple = vec2(sin(place.y * 0.3 + rise * 7), sin(place.x * 0.35 + rise * 9))
  place + (vec2(6, -15) + ripple * 2) * rise
}

// The trails cover a floor many times over, and would be a flat wash if they were equally bright.
// So most are dim, and a few bright ones are drawn over them. Each scout has a hue of her own.
fn color_of(thread: Thread, family_color: Rgb) -> Rgb {
  height = height_of(thread)
  brightness = 0.03 + height.pow(12) * 0.13 + height.pow(50) * 0.95
  turn_hue(family_color, (random(thread.rank) - 0.5) * 0.95) * brightness + height.pow(130) * 0.22
}

fn height_of(thread: Thread) -> F32 { F32(thread.rank +% 1) / scout_count }

// Rotates a color around the grays, by an angle in radians.
fn turn_hue(color: Rgb, angle: F32) -> Rgb {
  gray = (color.r + color.g + color.b) / 3
  across = rgb(color.b - color.g, color.r - color.b, color.g - color.r) * 0.577
  ((color - gray) * cos(angle) + across * sin(angle) + gray).max(color * 0.25)
}
