import shading { vec2 }
import ./plan { Plan, Stroke, one_box }
import ./survey { Survey }

fn room_of(plan: Plan) -> Room { rooms.find(plan)[0] }

fn dug(is_inside: fn(Vec2) -> Bool) -> Room {
  var plan = Plan()
  plan.paint(:dig, is_inside)
  room_of(plan)
}

// The middle one of 101 scouts' estimates, as a percentage of the true area.
fn percent_believed(room: Room, is_lifted: fn(Vec2) -> Bool) -> Int {
  var estimates = List<Int>()
  for seed in 0..101 {
    var survey = Survey()
    var first = Wanderer(room, u32(2 * seed)), second = Wanderer(room, u32(2 * seed + 1))
    for k in 0..100 {
      survey.lay(first.stride(room))
      if is_lifted(board.place_of(survey.trail[k].line.middle())) { survey.lift(k) }
    }

    for _ in 0..100 { survey.retrace(second.stride(room)) }
    estimates.push(survey.estimate())
  }

  estimates.sorted()[50] * 100 / room.area()
}

test "scouts measure plain rooms to within 15%" {
  for radius in [8, 13, 19] {
    disc = dug(at => (at - vec2(30, 30)).length() < F32(radius))
    expect 85 <= percent_believed(disc, _ => false) <= 115
  }

  expect 85 <= percent_believed(room_of(one_box()), _ => false) <= 115
}

test "with half of the floor lifted, a room seems about twice as large" {
  assumed = percent_believed(room_of(one_box()), at => shading.modulo(at.x, 10) < 5)
  expect 170 <= assumed <= 230
}

test "a long passage seems smaller than it is, since scouts seldom reach its far end" {
  assumed = percent_believed(dug(at => 10 < at.x < 180 and 10 < at.y < 15), _ => false)
  expect assumed < 75
}

test "every stride is the same length, and none goes through a wall or a partition" (seed: u32) {
  var plan = one_box()
  plan.apply(Stroke { brush: :partition, from: vec2(20, 14), to: vec2(30, 40) })
  room = room_of(plan)
  var wanderer = Wanderer(room, seed), last = board.point_at(wanderer.at)
  for _ in 0..150 {
    stride = wanderer.stride(room)
    (from, to) = (board.place_of(stride.from), board.place_of(stride.to))
    expect stride.from == last and ((to - from).length() - 2).abs() < 0.03
    expect 10 <= to.x <= 40 and 10 <= to.y <= 30
    expect not geometry.crosses(stride, partition_line)
    last = stride.to
  }
}

const partition_line = Segment {
  from: board.point_at(vec2(20, 14)),
  to: board.point_at(vec2(30, 40)),
}

test "she keeps striding in a crack that's one cell wide" {
  room = dug(at => 10 < at.x < 50 and 10 < at.y < 11)
  var wanderer = Wanderer(room, u32(each(0..20)))
  for _ in 0..150 {
    stride = wanderer.stride(room)
    expect ((board.place_of(stride.to) - board.place_of(stride.from)).length() - 2).abs() < 0.03
  }
}
