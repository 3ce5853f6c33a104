import ../geometry { line }
import ../rooms
import ../scenes { Scene }

test "a crossing is placed where the stride meets the mark" {
  var survey = Survey()
  survey.lay(line(64, 0, 64, 640))
  survey.retrace(line(0, 64, 256, 320))
  expect place_of(survey.crossings[0], survey) == shading.vec2(1, 2)
}

fn count_fresh_crossings(household: Household) -> Int {
  household.scouts.filter(scout => scout.walking == :second).sum(scout => {
    scout.survey.crossings.count(crossing => crossing.stride >= scout.survey.second_walk.size - 3)
  })
}

test "in the ready-made rooms, every crossing has its glint" {
  set_time_limit(3m)
  plan = each(Scene.gallery, Scene.same_area, Scene.carpets, Scene.partitions).plan()
  for room in rooms.find(plan) {
    var household = Household(:clover, 1)
    household.begin_visit(room, 100)
    while household.stage() != :deciding {
      household.step(plan)
      expect shown(household).size == count_fresh_crossings(household)
    }
  }
}
