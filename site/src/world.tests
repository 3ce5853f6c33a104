import ./plan { one_box }

fn believed(world: World, name: Name) -> Int {
  finding = world.findings.get(name) else panic("the room hasn't been measured")
  finding.report.median() else panic("no scout has reported")
}

test "every room gets its turn, and no two households ever hold the same one" {
  var world = World(Scene.gallery.plan())
  for _ in 0..1400 {
    world.advance(0.1)
    held = world.households.filter_map(household => household.holds())
    expect Set.of(held).size == held.size
  }

  expect world.findings.size == 8
}

test "with one room, the other households wait in camp" {
  var world = World(one_box())
  world.advance(50.0)
  expect 550 < believed(world, 0) < 650
  expect world.households.count(household => household.holds() is not none) == 1
}

test "with no rooms, nobody goes anywhere" {
  var world = World(Plan())
  world.advance(5.0)
  expect world.households.all(household => household.visit is none)
}

test "the more of a floor is lifted, the larger its room seems" {
  var world = World(Scene.carpets.plan())
  world.advance(140.0)
  estimates = List.filled_by(8, name => believed(world, name))
  expect estimates == estimates.sorted() and estimates[0] < 520 and estimates[7] > 2500
}

test "a household's beat runs from 0 to 1, and then begins again" {
  var world = World(Plan())
  world.advance(1.0 / 70.0 + 0.001)
  expect world.progress_of(:clover) < 0.02 and world.progress_of(:iris) > 0.85
  world.advance(0.05)
  expect 0.5 < world.progress_of(:clover) < 0.52 and 0.35 < world.progress_of(:iris) < 0.38
}
