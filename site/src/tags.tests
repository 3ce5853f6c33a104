import ./plan { Plan, Stroke }
import ./scenes { Scene }

// A measured room's tag is about this large in a window of 1280 by 720.
const usual_size = vec2(28.5, 4.5)

fn dig(clicks: [Vec2]) -> List<Room> {
  var plan = Plan()
  for at in clicks { plan.apply(Stroke { brush: :dig, from: at, to: at }) }
  rooms.find(plan)
}

fn row(y: F32, spacing: F32, count: Size) -> List<Vec2> {
  List.filled_by(count, k => vec2(10 + F32(k) * spacing, y))
}

test "in the ready-made plans, each tag is centered on the side away from the plaza" {
  all = rooms.find(each(Scene.gallery, Scene.same_area, Scene.carpets, Scene.partitions).plan())
  for k, tag in lay_out(all, none, _ => usual_size) {
    (middle, bounds) = (tag.box.middle(), all[k].bounds)
    expect tag.is_whole and tag.foot is none and abs(middle.x - bounds.middle().x) < 0.01
    expect if k < 5 { middle.y < bounds.low.y } else { middle.y > bounds.high.y }
  }
}

test "a row of rooms that are 15 mm apart has every tag whole, and one that's closer doesn't" {
  expect lay_out(dig(row(30, 15, 12)), none, _ => usual_size).all(tag => tag.is_whole)
  expect lay_out(dig(row(30, 12, 14)), none, _ => usual_size).any(tag => not tag.is_whole)
}

// The rooms are crowded into one corner, where some run together.
type Near = Int where 0 <= it < 6
type Scale = Int where 1 <= it <= 3

test "however rooms are crowded, each tag is plainly its own room's" (
  clicks: [(Near, Near, Near); 14],
  choice: u8,
  scale: Scale,
) {
  all = dig(clicks.map(((x, y, nudge)) => vec2(F32(x * 13 + nudge + 3), F32(y * 12 + 3))))
  selected = all[choice % all.size].name
  size = usual_size * (F32(scale) * 0.7)
  laid = lay_out(all, selected, _ => size)
  expect laid.map(tag => tag.name) == all.map(room => room.name)
  for k, tag in laid {
    (room, box) = (all[k], tag.box)
    if not tag.is_whole {
      expect tag.name != selected and room.has(board.cell_at(box.middle()))
      continue
    }

    expect box.widened(size.y / 2).overlaps(room.bounds)
    expect box.low.x >= 0 and box.low.y >= 0 and box.high.x <= board.size.x
    others = laid.filter(other => other.name != tag.name and other.box.overlaps(box))
    expect others.all(other => tag.name == selected and not other.is_whole)
    match tag.foot {
      some(foot) => expect room.has(board.cell_at(foot)) and box.low.x < foot.x < box.high.x
      none => expect all.all(other => other.name == tag.name or not other.bounds.overlaps(box))
    }
  }

  // Selecting a room whose tag is whole moves nothing.
  unselected = lay_out(all, none, _ => size)
  if unselected.any(tag => tag.name == selected and tag.is_whole) { expect laid == unselected }
}
