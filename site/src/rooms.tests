import shading { vec2 }
import ./plan { Stroke, one_box, scribbled }

test "a room's tunnel runs through rock, from the plaza to the near corner" {
  plan = one_box()
  [room] = find(plan) else panic("there should be one room")
  expect room.area() == 600 and room.bounds == Rectangle { low: vec2(10, 10), high: vec2(40, 30) }
  expect (room.tunnel[0] - board.center).length() < board.plaza_radius
  expect room.tunnel.last() == room.door() and (room.door() - vec2(40, 30)).length() < 12
  expect room.tunnel[..room.tunnel.size - 1].all(place => plan.at(place) == :rock)
}

test "a room that's ringed by another still gets a tunnel" {
  var plan = Plan()
  plan.paint(:dig, at => (at - vec2(35, 35)).length() < 25)
  plan.paint(:fill, at => 8 < (at - vec2(35, 35)).length() < 14)
  found = find(plan)
  expect found.size == 2 and found.all(room => room.has(board.cell_at(room.door())))
}

test "the way to the door goes around a partition" {
  var plan = one_box()
  plan.apply(Stroke { brush: :partition, from: vec2(20, 14), to: vec2(20, 40) })
  room = find(plan)[0]
  way = room.way_to_door(vec2(12, 28))
  expect way.last() == room.door() and way.any(place => place.y < 14)
  expect way.all(place => plan.at(place) == :floor)
}

test "rooms keep their names as others come and go" {
  var plan = one_box()
  before = find(plan)
  plan.paint(:dig, at => 130 < at.x < 180 and 10 < at.y < 50)
  plan.apply(Stroke { brush: :partition, from: vec2(20, 0), to: vec2(20, 40) })
  after = find(plan, before)
  expect after.map(room => (letter(room.name), room.area()))
    == [("A", 180), ("B", 380), ("C", 2000)]
  plan.paint(:fill, at => at.x < 20)
  expect find(plan, after).map(room => letter(room.name)) == ["B", "C"]
  expect not after[0].has_same_floor(before[0]) and after[2].has_same_floor(find(plan)[1])
}

test "a crack isn't a room, and there are never more rooms than letters" {
  var plan = Plan()
  plan.paint(:dig, at => 10 < at.x < 14 and 10 < at.y < 15)
  expect find(plan).is_empty()

  plan.paint(:dig, at => shading.modulo(at.x, 12) < 6 and shading.modulo(at.y, 12) < 6)
  expect find(plan, find(plan)).size == 26
}

// The proofs go by a room's name and by the cells that it says it has. This ties those to the plan.
test "each room is one whole chamber of the plan, with a name of its own" (first: u32, then: u32) {
  set_time_limit(3m)
  plan = scribbled(then)
  found = find(plan, find(scribbled(first)))
  expect Set.of(found.map(room => room.name)).size == found.size

  var is_taken = List.filled(board.cell_count, false)
  for room in found {
    cells = List.filled_by(board.cell_count, cell => cell).filter(cell => room.has(cell))
    expect cells == room.cells_from_door.sorted() and room.area() == cells.size >= 24
    for cell in cells {
      expect plan.cells[cell].is_open() and not replace(edit is_taken[cell], true)
      for next in [cell - 1, cell + 1, cell - board.width, cell + board.width] {
        expect room.has(next) == plan.cells[next].is_open()
      }
    }
  }
}
