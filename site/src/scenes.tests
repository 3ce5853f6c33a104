import ./rooms

fn areas(scene: Scene) -> List<Int> { rooms.find(scene.plan()).map(room => room.area()) }

test "a scene's rooms have the area that its question says" {
  expect areas(:same_area) == List.filled(8, 600) and Scene.same_area.question.contains("600 mm²")
  expect areas(:carpets) == List.filled(8, 504) and Scene.carpets.question.contains("504 mm²")
}

test "no partition seals off a part of a room" {
  expect Scene.gallery.plan().chambers().size == 8
  expect Scene.partitions.plan().chambers().size == 8
  expect areas(:bare).is_empty()
}
