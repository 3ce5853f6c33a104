// The ants themselves.
import gpu
import graphics { RenderPass }
import math { tau }
import shading { Quad, Rgba, Vec2, abs, random, sin, smoothstep, vec2 }
import ../ant { Ant }
import ../board
import ../household { Household }
import ./relief { Relief }
import ./style { Style, line_coverage }

// `size` is half of her length, in millimeters. `tone` tells her from her neighbors in a heap.
data Figure { from: Vec2, to: Vec2, size: F32, tone: F32, has_larva: Bool }

// `settled` has the members who have found a berth, and `stranded` those who have found none.
pub type Figures {
  all: gpu.Buffer<Figure>,
  settled: gpu.Buffer<Vec2>,
  stranded: gpu.Buffer<Vec2>,
  beat: F32,
}

pub fn Figures.new(household: Household) -> Figures {
  var all = List<Figure>(), settled = List<Vec2>(), stranded = List<Vec2>()
  for k, member in household.members {
    all.push(figure_of(member, k, has_larva: true))
    if not household.has_taken_room() or not member.has_arrived() { continue }
    if household.is_jammed(k) { stranded.push(member.spot) } else { settled.push(member.spot) }
  }

  for k, scout in household.scouts { all.push(figure_of(scout.ant, k)) }
  Figures {
    all: gpu.Buffer.of(all),
    settled: gpu.Buffer.of(settled),
    stranded: gpu.Buffer.of(stranded),
    beat: F32(household.beat % alarm_beats),
  }
}

fn figure_of(ant: Ant, number: Int, has_larva: Bool = false) -> Figure {
  size: F32 = if has_larva { 0.8 } else { 0.62 }
  Figure { from: ant.from, to: ant.at, size, tone: random(number), has_larva }
}

const alarm_beats = 10

// A red glow throbs in the rock around the members who are left outside.
pub fn Figures.draw_alarm(self, edit pass: RenderPass, relief: Relief, style: Style) {
  strength = 0.05 + sin((@beat + style.progress) / alarm_beats * tau) * 0.025
  pass.draw_quads(
    @stranded,
    :alpha,
    spot => Quad.square(spot, 4),
    (pixel, _) => {
      distance = (pixel.uv * 2 - 1).length()
      in_rock = smoothstep(0.4, 0.3, relief.at(pixel.position_2d()).hollow)
      shading.rgb(1, 0.02, 0.01).with_alpha(strength * smoothstep(1, 0.5, distance) * in_rock)
    },
  )
}

// Each berth glows, which shows how much of the floor the household takes up.
pub fn Figures.draw(self, edit pass: RenderPass, style: Style) {
  pass.draw_quads(
    @settled,
    :add,
    spot => Quad.square(spot, 2),
    (pixel, _) => style.color.with_alpha(smoothstep(1, 0.1, (pixel.uv * 2 - 1).length()) * 0.13),
  )
  draw_figures(edit pass, @all, style)
}

// Draws one scout, a little larger than life.
pub fn draw_alone(edit pass: RenderPass, ant: Ant, style: Style) {
  figure = Figure { from: ant.from, to: ant.at, size: 1, tone: 1, has_larva: false }
  draw_figures(edit pass, gpu.Buffer.of([figure]), style)
}

fn draw_figures(edit pass: RenderPass, figures: gpu.Buffer<Figure>, style: Style) {
  pass.draw_quads(
    figures,
    :premultiplied,
    figure => figure.quad(style.progress),
    (pixel, figure) => figure.color_at(pixel.uv, style),
  )
}

// The quad leaves room for her feelers and her shadow.
const margin: F32 = 1.5

fn Figure.quad(self, progress: F32) -> Quad {
  forward = (@to - @from).normalize_or_zero() * (@size * margin)
  Quad { center: @from.mix(@to, progress), across: forward, down: forward.perpendicular() * 0.7 }
}

// She runs from -1 at her tail to 1 at her jaws.
fn Figure.color_at(self, uv: Vec2, style: Style) -> Rgba {
  at = (uv * 2 - 1) * vec2(margin, margin * 0.7)
  pixel = style.pixel / @size
  gait = sin(style.progress * tau + @tone * 40) * min((@to - @from).length(), 0.25)
  body = distance_to_body(at)
  limbs = line_coverage(distance_to_limbs(at, gait), 0.035, pixel) * smoothstep(0.5, 0.1, pixel)

  shell =
    (style.color * (0.55 + @tone * 0.5)).mix(shading.white, @tone * smoothstep(0, -0.3, body) * 0.6)
  shadow = shading.black.opaque() * (smoothstep(0.5, 0, body) * 0.75)
  ant = shadow.mix(shell.opaque(), max(line_coverage(body, 0, pixel), limbs))
  if not @has_larva { return ant }

  // She carries it crosswise in her jaws.
  larva = ((at - vec2(1.12, 0)) * vec2(1, 0.6)).length() - 0.27
  ant.mix(shading.rgba(1, 0.92, 0.75, 1), line_coverage(larva, 0, pixel))
}

fn distance_to_body(at: Vec2) -> F32 {
  abdomen = ((at - vec2(-0.55, 0)) * vec2(0.75, 1)).length() - 0.34
  thorax = ((at - vec2(0.15, 0)) * vec2(0.55, 1)).length() - 0.17
  head = (at - vec2(0.72, 0)).length() - 0.26
  min(abdomen, min(thorax, head))
}

// The legs on her two sides swing opposite ways.
fn distance_to_limbs(at: Vec2, gait: F32) -> F32 {
  (side, swing) = (vec2(at.x, abs(at.y)), gait * shading.sign(at.y))
  hip = vec2(0.15, 0)
  front = board.distance_to_line(side, hip, vec2(0.7 + swing, 0.68))
  middle = board.distance_to_line(side, hip, vec2(0.05 - swing, 0.85))
  back = board.distance_to_line(side, hip, vec2(-0.65 + swing, 0.8))
  feeler = board.distance_to_line(side, vec2(0.85, 0.1), vec2(1.35, 0.42))
  min(min(front, middle), min(back, feeler))
}
