// Ready-made floor plans, each of which is a lesson.
import shading { Vec2, abs, modulo, vec2 }
import ./board { Rectangle }
import ./plan { Brush, Plan }
import ./shapes { Shape }

pub table Scene | title: Str           | question: Str {
  gallery       | "Honest and crooked" | "Some of these rooms lie to the scouts. Which, and how?"
  same_area     | "Same area"          | "Every room is 600 mm². Does its shape matter?"
  carpets       | "Magic carpets"      | "Every room is 504 mm². What if half the floor is lifted?"
  partitions    | "Partitions"         | "Which walls keep a scout from seeing the whole room?"
  bare          | "Bare rock"          | "Dig a room, and see who comes to measure it."
}

// The places for rooms, around the plaza in reading order.
const sites = [
  vec2(33, 27),
  vec2(96, 25),
  vec2(159, 27),
  vec2(33, 74),
  vec2(159, 74),
  vec2(33, 120),
  vec2(96, 122),
  vec2(159, 120),
]

pub fn Scene.plan(self) -> Plan {
  var plan = Plan()
  match self {
    :gallery => dig_gallery(edit plan)
    :same_area => dig_same_area(edit plan)
    :carpets => dig_carpets(edit plan)
    :partitions => dig_partitions(edit plan)
    :bare => {}
  }

  plan
}

fn dig_gallery(edit plan: Plan) {
  Shape.pebble.dig(edit plan, sites[0], 1300)
  Shape.box.dig(edit plan, sites[1], 600)
  paint_near(edit plan, :lift, sites[1], at => is_dark_square(at, 10))
  Shape.flower.dig(edit plan, sites[2], 760)
  Shape.snake.dig(edit plan, sites[3], 760)
  Shape.hourglass.dig(edit plan, sites[4], 1000)
  Shape.disc.dig(edit plan, sites[5], 440)
  paint_near(edit plan, :lift, sites[5], at => at.x - at.y < 2)
  Shape.ring.dig(edit plan, sites[6], 720)
  Shape.box.dig(edit plan, sites[7], 1380)
  paint_near(edit plan, :partition, sites[7], at => is_baffle(at, 9))
}

fn dig_same_area(edit plan: Plan) {
  shapes: List<Shape> = [:disc, :box, :triangle, :flower, :cross, :ring, :hourglass, :snake]
  for k, shape in shapes { shape.dig(edit plan, sites[k], 600) }
}

// Each room has more of its floor covered than the one before.
fn dig_carpets(edit plan: Plan) {
  for k, site in sites {
    Shape.box.dig(edit plan, site, 504)
    paint_near(edit plan, :lift, site, at => modulo(at.x - 2, 14) < F32(k) * 1.6)
  }
}

fn dig_partitions(edit plan: Plan) {
  for site in sites { Shape.box.dig(edit plan, site, 1176) }
  paint_near(edit plan, :partition, sites[1], at => abs(at.y) < 1 and abs(at.x) < 13)
  paint_near(edit plan, :partition, sites[2], at => abs(at.x) < 1 and abs(at.y) > 2)
  paint_near(edit plan, :partition, sites[3], at => is_pillar(at))
  paint_near(edit plan, :partition, sites[4], at => is_baffle(at, 15))
  paint_near(edit plan, :partition, sites[5], at => is_baffle(at, 7))
  paint_near(edit plan, :partition, sites[6], at => abs(at.length() - 10) < 1 and at.y < 9)
  paint_near(edit plan, :partition, sites[7], at => is_crossroads(at))
}

// Uses a brush near one site, wherever `is_inside` is true of the offset from it.
fn paint_near(edit plan: Plan, brush: Brush, site: Vec2, is_inside: fn(Vec2) -> Bool) {
  near = Rectangle { low: site - vec2(30, 20), high: site + vec2(30, 20) }
  plan.paint(brush, place => is_inside(place - site), within: near)
}

fn is_dark_square(at: Vec2, side: F32) -> Bool {
  (modulo(at.x + side / 2, side * 2) < side) == (modulo(at.y, side * 2) < side)
}

// Walls that leave a gap at the top and at the bottom by turns.
fn is_baffle(at: Vec2, spacing: F32) -> Bool {
  along = at.x + spacing / 2 + 1
  has_gap_above = modulo(along, spacing * 2) < spacing
  modulo(along, spacing) < 2 and abs(at.x) < 19 and (if has_gap_above { at.y } else { -at.y }) > -9
}

fn is_pillar(at: Vec2) -> Bool {
  vec2(modulo(at.x, 10) - 5, modulo(at.y, 12) - 6).length() < 2 and abs(at.y) < 12
}

// Four small rooms, with a narrow gap in each wall between them.
fn is_crossroads(at: Vec2) -> Bool {
  (abs(at.x) < 1 and abs(abs(at.y) - 8) > 1) or (abs(at.y) < 1 and abs(abs(at.x) - 12) > 1)
}
