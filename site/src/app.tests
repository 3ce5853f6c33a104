import shading { vec2 }
import test_tabs { becomes_true, css, open_tab, wait }
import ./board { Rectangle }
import ./drawing/sparks
import ./helpers/browsers { open_with_gpu }
import ./helpers/canvas { close_lens_on, drag, lens_on }
import ./helpers/controls { wait_until_doing }
import ./helpers/looking {
  color_at, colors_at, colors_near, is_alarm, is_blue, is_chalk, is_dark, is_felt, is_glint,
  is_gold, is_green, is_larva, is_orange, is_pink, is_ring, is_sandstone, is_white, look_after,
}
import ./opening

with test_tabs

test "the first screen has rock, rooms, mats, partitions, trails, ants and glints" {
  set_time_limit(6m)
  tab = open_with_gpu()
  look_after(tab, 500ms)
  expect is_sandstone(color_at(tab, 70.0, 8.0)) and is_dark(color_at(tab, 173.0, 74.0))
  expect is_chalk(color_at(tab, 154.0, 120.0)) and is_dark(color_at(tab, 178.0, 120.0))
  expect colors_near(tab, 96.0, 30.0).count(is_felt) > 8

  // Nobody is using the tunnel to room E, so its floor is bare.
  tunnel = opening.first_world().rooms[4].tunnel
  expect tunnel[3..].all(place => is_dark(color_at(tab, place.x, place.y)))

  // Room B's tag is just above the middle of its top wall.
  (tag, wall) =
    (tab.bounding_box(css(".tag", text: "B 600 mm²")), lens_on(tab).pixel_at(96.0, 15.0))
  canvas = tab.bounding_box(css("canvas"))
  expect (tag.x + tag.width / 2.0 - canvas.x - wall.0).abs() < 2.0
  expect 0.0 < canvas.y + wall.1 - tag.y - tag.height < 12.0

  // Each room has its own household's trails, and some are much brighter than the rest.
  trails = colors_near(tab, 33.0, 27.0)
  expect trails.count(is_pink) > 20 and trails.any(c => c.r > 170) and trails.any(c => c.r < 90)
  expect colors_near(tab, 96.0, 133.0).count(is_green) > 20

  // Flax's scouts are coming back to camp. Poppy's are on their second walk, and Foxglove's aren't.
  expect colors_near(tab, 109.0, 72.0).count(is_blue) > 10
  expect colors_near(tab, 140.0, 120.0).any(is_glint) and not trails.any(is_glint)
}

test "a mat's trails float away between the walks, and the rest stay" {
  set_time_limit(6m)
  tab = open_with_gpu()
  look_after(tab, 500ms)
  expect colors_near(tab, 28.0, 125.0).count(is_blue) > 3
  expect colors_near(tab, 28.0, 104.0).all(is_sandstone)
  look_after(tab, 2750ms)
  expect not colors_near(tab, 28.0, 104.0).all(is_sandstone)
  look_after(tab, 1750ms)
  expect colors_near(tab, 28.0, 125.0).all(is_felt) and colors_near(tab, 38.0, 116.0).any(is_blue)
}

test "a fooled household fills its room, and the rest of it is jammed in the tunnel" {
  set_time_limit(6m)
  tab = open_with_gpu()
  look_after(tab, 500ms)
  expect not colors_near(tab, 84.0, 40.0).any(is_alarm)
  look_after(tab, 15s)
  expect colors_near(tab, 84.0, 40.0).any(is_alarm)

  // The berths glow, so that the felt under them is hidden.
  room = colors_near(tab, 96.0, 30.0) + colors_near(tab, 86.0, 20.0) + colors_near(tab, 106.0, 20.0)
  expect room.any(is_larva) and not room.any(is_felt)
}

test "an empty room fills with trails as its scouts walk" {
  set_time_limit(6m)
  tab = open_with_gpu()
  look_after(tab, 36s)
  expect colors_near(tab, 144.0, 74.0).count(is_orange) > 20
}

// The world is paused, so that the household is still leaving when its trails are looked for.
test "a household's trails fade when it's called away" {
  set_time_limit(6m)
  tab = open_with_gpu()
  tab.click("Pause")
  tab.click("Send Foxglove")
  look_after(tab, 3s)
  expect colors_near(tab, 20.0, 27.0).count(is_dark) > 15
  expect colors_near(tab, 96.0, 133.0).count(is_green) > 20
}

test "each brush leaves its mark where it's dragged, and undo takes it back" {
  set_time_limit(6m)
  tab = open_with_gpu()
  tab.type("Floor plan", "Bare rock")

  // The last plan's ants have to get out of the way.
  wait(3s)
  drag(tab, (20.0, 30.0), (70.0, 30.0))
  tab.click("Partition")
  drag(tab, (30.0, 32.0), (30.0, 20.0))
  tab.click("Lift floor")
  drag(tab, (45.3, 40.0), (45.3, 20.0))
  tab.press("e")
  drag(tab, (70.0, 30.0), (70.0, 30.0))
  tab.click("Pause")
  look_after(tab, 3s)
  expect is_dark(color_at(tab, 22.0, 30.0)) and is_sandstone(color_at(tab, 22.0, 40.0))
  expect is_chalk(color_at(tab, 30.0, 29.0)) and is_felt(color_at(tab, 45.0, 30.0))
  expect is_sandstone(color_at(tab, 70.0, 30.0)) and is_sandstone(color_at(tab, 159.0, 27.0))

  // The hem is thinner than a pixel, so how bright it is depends on where it falls between two.
  felt = color_at(tab, 45.0, 30.0)
  expect [40.75, 41.0, 41.25].any(x => color_at(tab, x, 30.0).r > felt.r + 20)

  tab.click("Undo")
  look_after(tab, 250ms)
  expect is_dark(color_at(tab, 70.0, 30.0)) and is_felt(color_at(tab, 45.0, 30.0))
}

// Her walks are worked out again here, to learn where the picture should have them.
test "from close by, the followed scout's trail, second walk and crossings are where she made them" {
  set_time_limit(6m)
  tab = open_with_gpu()
  tab.click("Look closer")
  wait(5s)
  tab.click("Pause")
  look_after(tab, 1s)

  var world = opening.first_world()
  world.advance(5.0)
  hers = world.colony.household(:mint).scouts[299].survey
  expect tab.has_text(css(".sum"), "π × {hers.crossings.size} crossings")

  // Room B is 30 mm by 20, with its middle at (96, 25).
  lens = close_lens_on(tab, Rectangle { low: vec2(81, 15), high: vec2(111, 35) })
  colors_along = colors_at(tab, lens, hers.trail.map(mark => board.place_of(mark.line.middle())))
  white_marks = List.filled_by(100, k => k).filter(k => is_white(colors_along[k]))
  expect white_marks.size > 25 and white_marks.all(k => hers.trail[k].is_scented)

  dashes = hers.second_walk[..20].map(
    stride => board.place_of(stride.from).mix(board.place_of(stride.to), 0.2)
  )
  expect colors_at(tab, lens, dashes).count(is_gold) > 12
  rims = hers.crossings.map(crossing => sparks.place_of(crossing, hers) + vec2(0.42, 0))
  expect colors_at(tab, lens, rims).count(is_ring) * 2 > rims.size
}

test "a click in a room selects it and digs nothing, and a drag enlarges it" {
  set_time_limit(6m)
  tab = open_with_gpu()
  wait(500ms)
  drag(tab, (24.0, 124.0), (24.1, 124.0))
  expect tab.is_visible("Room F") and tab.is_disabled("Undo")
  drag(tab, (40.0, 120.0), (50.0, 120.0))
  expect tab.texts(css(".areas dd"))[0] == "546 mm²"
}

test "a late lift is marked in the notebook, and on the card until the next survey's figures come" {
  set_time_limit(6m)
  tab = open_with_gpu()
  tab.type("Floor plan", "Magic carpets")
  tab.click("A 504 mm²")
  tab.click("Send Poppy")
  tab.click("Lift floor")
  wait_until_doing(tab, "Poppy's scouts are on their second walk")
  wait(12s)
  expect not tab.has_text(css(".room"), "lifted late")
  drag(tab, (17.0, 27.2), (49.0, 27.2))
  wait_until_doing(tab, "voting")
  expect tab.has_text(css(".room"), "The floor was lifted late")

  tab.click("Notebook")
  expect tab.has_text(css("tbody tr", showing: "Poppy"), "Lifted late")
  expect tab.has_text(css("tbody tr", showing: "Poppy"), "Rightly refused it")
  expect tab.count(css("td", text: "Lifted late")) == 1
  tab.click("Close")

  tab.click("Send Poppy")
  wait_until_doing(tab, "second walk")
  expect tab.has_text(css(".room"), "The floor was lifted late")
  expect becomes_true(60s, () => tab.has_text(css(".verdict"), "So far"))
  expect not tab.has_text(css(".room"), "lifted late")
}

test "the world is drawn again after the GPU is lost" {
  set_time_limit(6m)
  tab = open_with_gpu()
  tab.lose_gpu(missing_for: 1s)
  look_after(tab, 3s)
  expect is_sandstone(color_at(tab, 70.0, 8.0)) and colors_near(tab, 33.0, 27.0).count(is_pink) > 20
}

test "a browser with no GPU is told so" {
  tab = open_tab("/")
  expect tab.is_visible("This page needs WebGPU.")
}
