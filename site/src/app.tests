import test_tabs { open_tab, wait }
import ./looking {
  color_at, colors_near, drag, is_blue, is_chalk, is_dark, is_felt, is_glint, is_green, is_pink,
  is_alarm, is_larva, is_sandstone, look_after, open_with_gpu,
}

with test_tabs

test "the first screen has rock, rooms, mats, partitions, trails, ants and glints" {
  set_time_limit(3m)
  tab = open_with_gpu()
  look_after(tab, 500ms)
  expect is_sandstone(color_at(tab, 70.0, 8.0)) and is_dark(color_at(tab, 173.0, 74.0))
  expect is_chalk(color_at(tab, 154.0, 120.0)) and is_dark(color_at(tab, 178.0, 120.0))
  expect colors_near(tab, 96.0, 30.0).count(is_felt) > 8

  // Each room has its own household's trails, and some are much brighter than the rest.
  trails = colors_near(tab, 33.0, 27.0)
  expect trails.count(is_pink) > 20 and trails.any(c => c.r > 170) and trails.any(c => c.r < 90)
  expect colors_near(tab, 96.0, 133.0).count(is_green) > 20

  // Flax's scouts are coming back to camp. Poppy's are on their second walk, and Foxglove's aren't.
  expect colors_near(tab, 109.0, 72.0).count(is_blue) > 10
  expect colors_near(tab, 140.0, 120.0).any(is_glint) and not trails.any(is_glint)
}

test "a mat's trails float away between the walks, and the rest stay" {
  set_time_limit(3m)
  tab = open_with_gpu()
  look_after(tab, 500ms)
  expect colors_near(tab, 28.0, 125.0).count(is_blue) > 3
  expect colors_near(tab, 28.0, 104.0).all(is_sandstone)
  look_after(tab, 2750ms)
  expect not colors_near(tab, 28.0, 104.0).all(is_sandstone)
  look_after(tab, 1750ms)
  expect colors_near(tab, 28.0, 125.0).all(is_felt) and colors_near(tab, 38.0, 116.0).any(is_blue)
}

test "a fooled household fills its room, and the rest of it is jammed in the tunnel" {
  set_time_limit(3m)
  tab = open_with_gpu()
  look_after(tab, 500ms)
  expect not colors_near(tab, 79.0, 43.0).any(is_alarm)
  look_after(tab, 15s)
  expect colors_near(tab, 79.0, 43.0).any(is_alarm)

  // The berths glow, so that the felt under them is hidden.
  room = colors_near(tab, 96.0, 30.0) + colors_near(tab, 86.0, 20.0) + colors_near(tab, 106.0, 20.0)
  expect room.any(is_larva) and not room.any(is_felt)
}

test "each brush leaves its mark where it's dragged, and undo takes it back" {
  set_time_limit(3m)
  tab = open_with_gpu()
  tab.type("Floor plan", "Bare rock")

  // The last plan's ants have to get out of the way.
  wait(3s)
  drag(tab, (20.0, 30.0), (70.0, 30.0))
  tab.click("Partition")
  drag(tab, (30.0, 20.0), (30.0, 32.0))
  tab.click("Lift floor")
  drag(tab, (45.0, 20.0), (45.0, 40.0))
  tab.press("e")
  drag(tab, (70.0, 30.0), (70.0, 30.0))
  tab.click("Pause")
  look_after(tab, 3s)
  expect is_dark(color_at(tab, 22.0, 30.0)) and is_sandstone(color_at(tab, 22.0, 40.0))
  expect is_chalk(color_at(tab, 30.0, 29.0)) and is_felt(color_at(tab, 45.0, 30.0))
  expect is_sandstone(color_at(tab, 70.0, 30.0)) and is_sandstone(color_at(tab, 159.0, 27.0))

  tab.click("Undo")
  look_after(tab, 250ms)
  expect is_dark(color_at(tab, 70.0, 30.0)) and is_felt(color_at(tab, 45.0, 30.0))
}

test "the world is drawn again after the GPU is lost" {
  set_time_limit(3m)
  tab = open_with_gpu()
  tab.lose_gpu(missing_for: 1s)
  look_after(tab, 3s)
  expect is_sandstone(color_at(tab, 70.0, 8.0)) and colors_near(tab, 33.0, 27.0).count(is_pink) > 20
}

test "a browser with no GPU is told so" {
  tab = open_tab("/")
  expect tab.is_visible("This page needs WebGPU.")
}
