import shading { Vec2, vec2 }
import ./plan { Plan, Stroke, one_box, scribbled }
import ./survey { Survey }

fn room_of(plan: Plan) -> Room { rooms.find(plan)[0] }

fn dug(is_inside: fn(Vec2) -> Bool) -> Room {
  var plan = Plan()
  plan.paint(:dig, is_inside)
  room_of(plan)
}

// The middle one of 1,001 scouts' estimates, as a percentage of the true area.
fn percent_believed(room: Room, is_lifted: fn(Vec2) -> Bool) -> Int {
  var estimates = List<Int>()
  for seed in 0..1001 {
    var survey = Survey()
    var first = Wanderer(room, :first, u32(2 * seed))
    var second = Wanderer(room, :second, u32(2 * seed + 1))
    for k in 0..100 {
      survey.lay(first.stride(room))
      if is_lifted(board.place_of(survey.trail[k].line.middle())) { survey.lift(k) }
    }

    for _ in 0..100 { survey.retrace(second.stride(room)) }
    estimates.push(survey.estimate())
  }

  estimates.sorted()[500] * 100 / room.area()
}

test "scouts measure plain rooms to within 15%" {
  for radius in [8, 13, 19] {
    disc = dug(at => (at - vec2(30, 30)).length() < F32(radius))
    expect 85 <= percent_believed(disc, _ => false) <= 115
  }

  expect 85 <= percent_believed(room_of(one_box()), _ => false) <= 115
}

test "with half of the floor lifted, a room seems about twice as large" {
  assumed = percent_believed(room_of(one_box()), at => shading.modulo(at.x, 10) < 5)
  expect 170 <= assumed <= 230
}

test "a long passage seems smaller than it is, since scouts seldom reach its far end" {
  assumed = percent_believed(dug(at => 10 < at.x < 180 and 10 < at.y < 15), _ => false)
  expect assumed < 75
}

test "every stride is the same length, and none goes through a wall or a partition" (seed: u32) {
  var plan = one_box()
  plan.apply(Stroke { brush: :partition, from: vec2(20, 14), to: vec2(30, 40) })
  room = room_of(plan)
  var wanderer = Wanderer(room, each(Walk.first, Walk.second), seed), last = wanderer.at()
  for _ in 0..150 {
    stride = wanderer.stride(room)
    (from, to) = (board.place_of(stride.from), board.place_of(stride.to))
    expect stride.from == last and ((to - from).length() - 2).abs() < 0.03
    expect 10 <= to.x <= 40 and 10 <= to.y <= 30
    expect not geometry.crosses(stride, partition_line)
    last = stride.to
  }
}

const partition_line = geometry.line(20 * 64, 14 * 64, 30 * 64, 40 * 64)

test "she keeps striding in a crack that's one cell wide" {
  room = dug(at => 10 < at.x < 50 and 10 < at.y < 11)
  var wanderer = Wanderer(room, each(Walk.first, Walk.second), u32(each(0..20)))
  for _ in 0..150 {
    stride = wanderer.stride(room)
    expect ((board.place_of(stride.to) - board.place_of(stride.from)).length() - 2).abs() < 0.03
  }
}

// Looks at the plan itself, at 257 places along the stride.
fn stays_on_open_floor(stride: Segment, plan: Plan) -> Bool {
  every part in 0..=256 {
    x = (stride.from.x * (256 - part) + stride.to.x * part) / (256 * 64)
    y = (stride.from.y * (256 - part) + stride.to.y * part) / (256 * 64)
    plan.cells[y * board.width + x].is_open()
  }
}

fn expect_sound_walk(plan: Plan, room: Room, seed: u32, strides: Int) {
  var wanderer = Wanderer(room, Walk.all[seed % 2], seed), last = wanderer.at()
  for _ in 0..strides {
    stride = wanderer.stride(room)
    expect ((board.place_of(stride.to) - board.place_of(stride.from)).length() - 2).abs() < 0.03
    expect stays_on_open_floor(stride, plan)
    expect stride.from == last
    last = stride.to
  }
}

test "strides are whole and keep to the floor, in rooms drawn with the brushes" (seed: u32) {
  set_time_limit(3m)
  plan = scribbled(seed)
  for room in rooms.find(plan) {
    for scout in 0..20 { expect_sound_walk(plan, room, seed +% u32(scout), 20) }
  }
}

// The nook is a passage one cell wide, which bends at every cell and leads away from the plaza.
test "every scout strides out of a doorway that's in the tightest of nooks" {
  (right, down) = (each(-1, 1), each(-1, 1))
  is_level_first = each(false, true)
  cells = List.filled_by(30, k => {
    (far, near) = (F32((k + 1) / 2), F32(k / 2))
    (x, y) = if is_level_first { (far, near) } else { (near, far) }
    board.cell_at(board.center + vec2((x + 20.5) * F32(right), (y + 20.5) * F32(down)))
  })

  var plan = Plan()
  plan.paint(:dig, at => cells.has(board.cell_at(at)))
  room = room_of(plan)
  expect room.cells_from_door[0] == cells[0]
  for seed in 0..642 { expect_sound_walk(plan, room, u32(seed), 5) }
}
