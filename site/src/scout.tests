import ./plan { Plan, one_box }

fn box() -> Room { rooms.find(one_box())[0] }

fn walk_and_return(edit scout: Scout, room: Room, walk: Walk, seed: u32) {
  scout.set_out(room, walk, 100, seed, 0)
  while not scout.is_idle() { scout.step(room) }
}

test "a scout walks twice and comes back to camp, without a jump" {
  room = box()
  var scout = Scout(board.center, 1)
  for walk in Walk.all {
    scout.set_out(room, walk, 80, u32(Int(walk)), 2.5)
    while not scout.is_idle() {
      scout.step(room)
      expect (scout.ant.at - scout.ant.from).length() < 3.7
    }

    expect scout.ant.at == scout.ant.camp
  }

  expect (scout.survey.trail.size, scout.survey.second_walk.size) == (80, 80)
  expect scout.survey.crossings.size > 5
}

test "a scout who's called back at any time gets to camp" {
  room = box()
  var scout = Scout(board.center, 1)
  scout.set_out(room, :first, 100, 7, 0)
  for _ in 0..each(1, 12, 60) { scout.step(room) }
  laid = scout.survey.trail.size
  scout.call_back(room)
  while not scout.is_idle() { scout.step(room) }
  expect scout.ant.at == scout.ant.camp and scout.survey.trail.size == laid
}

test "a walk whose length is changed is the one that she'd have taken at that length all along" {
  (room, strides) = (box(), each(20, 21, 40))
  var steady = Scout(board.center, 1), scout = Scout(board.center, 1)
  steady.set_out(room, :first, strides, 7, 0)
  while not steady.is_idle() { steady.step(room) }

  // By the last of these she has been home for a while.
  scout.set_out(room, :first, each(20, 100), 7, 0)
  for _ in 0..each(0..90) {
    if scout.survey.trail.size < 20 or not scout.has_strides_left() { scout.step(room) }
  }

  scout.end_trail_at(room, strides, 1.5)
  while not scout.is_idle() {
    scout.step(room)
    expect (scout.ant.at - scout.ant.from).length() < 3.7
    if scout.walking is not none and scout.survey.trail[1..].last() is some(mark) {
      expect scout.ant.from == board.place_of(mark.line.from)
    }
  }

  expect scout.survey == steady.survey and scout.ant.spot == scout.ant.camp
}

test "lifting a patch takes the scent that's on it, once, and leaves the rest" {
  var scout = Scout(board.center, 1)
  walk_and_return(edit scout, box(), :first, 3)
  lifted = scout.lift_scent(place => place.x > 25)
  expect 0 < lifted.size < 100 and scout.lift_scent(place => place.x > 25).is_empty()
  expect scout.survey.trail.all(mark => mark.is_scented == (mark.line.middle().x <= 25 * 64))
}

test "a new survey forgets the last one" {
  room = box()
  var scout = Scout(board.center, 1)
  walk_and_return(edit scout, room, :first, 1)
  walk_and_return(edit scout, room, :second, 2)
  walk_and_return(edit scout, room, :first, 3)
  expect scout.survey.trail.size == 100 and scout.survey.crossings.is_empty()
}

// In so small a room, many scouts' walks would touch if they could.
fn cramped_surveys() -> List<Survey> {
  var plan = Plan()
  plan.paint(:dig, at => 60 < at.x < 65 and 40 < at.y < 45)
  room = rooms.find(plan)[0]
  List.filled_by(200, seed => {
    var scout = Scout(board.center, 1)
    for walk in Walk.all {
      walk_and_return(edit scout, room, walk, u32(2 * seed + Int(walk)))
    }

    copy scout.survey
  })
}

test "her two walks never have a joint at the same place" {
  for hers in cramped_surveys() {
    joints = Set.of(hers.trail.map(mark => mark.line.to))
    expect not hers.second_walk.any(stride => joints.has(stride.to))
  }
}

// It's 1 or -1 by the side of the line that the point is on, and 0 if it's on the line.
fn side_of(line: Segment, point: geometry.Point) -> Int {
  (across, down) = (line.to.x - line.from.x, line.to.y - line.from.y)
  (across * (point.y - line.from.y) - down * (point.x - line.from.x)).clamp(-1, 1)
}

test "a scout who only touches her trail, and turns back, counts nothing" {
  for hers in cramped_surveys() {
    for counted in hers.crossings.filter(counted => counted.stride < 99) {
      mark = hers.trail[counted.mark].line
      (stride, next) = (hers.second_walk[counted.stride], hers.second_walk[counted.stride + 1])
      expect side_of(mark, stride.to) != 0 or side_of(mark, next.to) != side_of(mark, stride.from)
    }
  }
}
