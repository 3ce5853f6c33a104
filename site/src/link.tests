import bytes
import shading { vec2 }
import ./helpers/worlds { finish_stroke }
import ./layout { layout_of, speckled }
import ./plan { Brush, Plan, Stroke }
import ./rooms
import ./scenes { Scene }
import ./sheet { Sheet }
import ./world { World }

fn nine_rooms() -> Lesson {
  var plan = Scene.partitions.plan()
  plan.apply(Stroke { brush: :dig, from: vec2(64.5, 50.5), to: vec2(64.5, 50.5) })
  lesson_of(:own, layout_of(plan), 200)
}

test "a ready-made plan's link leaves 150 of 2,000 characters for the site, with any words" {
  heading = Heading { name: "🐜".repeat(30), question: "🐜".repeat(100), walk: 300 }
  sent = Lesson { heading, layout: layout_of(each(Scene.all).plan()) }
  expect fragment_for(sent).size <= 1850 and lesson_in(fragment_for(sent)) == sent
}

test "a ready-made lesson is sent with its name and question, and the present walk's length" {
  scene = each(Scene.all)
  sent = lesson_of(:ready_made(scene), Sheet.ready_made(scene).layout, 60)
  expect sent.heading == Heading { name: scene.title, question: scene.question, walk: 60 }
  expect lesson_of(:linked(sent.heading), sent.layout, 80).heading
    == Heading { ..sent.heading, walk: 80 }
}

test "a link that's cut short anywhere, or has any one character changed, is refused" {
  set_time_limit(3m)
  whole = fragment_for(nine_rooms()).into_bytes()
  expect lesson_in(whole) == nine_rooms()
  for at, was in whole {
    expect lesson_in(whole[..at]) is none
    for other in [was ^ 1, was ^ 0x20, 'A', '%'].filter(other => other != was) {
      var changed = copy whole
      changed[at] = other
      expect lesson_in(changed) is none
    }
  }
}

// These have a good checksum, so they'd have to be made on purpose.
data Forged is bytes.Bytes { heading: ForgedHeading, layout: Layout }
data ForgedHeading { name: Text, question: Text, walk: Int }

fn is_taken(name: Str, question: Str, walk: Int) -> Bool {
  forged = Forged { heading: ForgedHeading { name, question, walk }, layout: nine_rooms().layout }
  lesson_in(prefix + packing.pack(forged)) is not none
}

test "a link is refused if the page couldn't have given its name, question or walk's length" {
  expect is_taken("Trap", "Why?", 40)
  expect not is_taken(each("", " Trap", "W".repeat(31)), "Why?", 40)
  expect not is_taken("Trap", "W".repeat(101), 40)
  expect not is_taken("Trap", "Why?", each(-40, 0, 20, 50, 320))
}

test "a plan that no hand would draw comes through a link, and its scouts finish their surveys" {
  set_time_limit(5m)
  plan = speckled(each(1, 2, 3))
  sent = lesson_in(fragment_for(lesson_of(:own, layout_of(plan), 40))) else panic("it's whole")
  var world = World(Plan())
  world.load(Sheet { layout: sent.layout, source: :linked(sent.heading) })
  world.set_walk(40)
  expect world.plan == plan and world.rooms == rooms.find(plan) and world.rooms.size > 20
  world.advance(60.0)
  expect world.new_lines.size >= 7
  expect world.new_lines.all(line => line.plan == "Untitled (from a link)")
}

fn world_after(strokes: [Stroke]) -> World {
  var world = World(Plan())
  for stroke in strokes { finish_stroke(edit world, stroke) }
  world
}

fn opened(fragment: Str) -> World {
  sent = lesson_in(fragment) else panic("it's whole")
  var world = World(Scene.gallery.plan())
  world.load(Sheet { layout: sent.layout, source: :linked(sent.heading) })
  world
}

type Spot = Int where 0 <= it < 80

test "whatever is drawn, its link opens with the same cells, letters, doors and tunnels" (
  moves: [(Brush, Spot, Spot, Spot, Spot); 6],
) {
  set_time_limit(3m)
  world = world_after(moves.map(((brush, x, y, to_x, to_y)) => {
    Stroke { brush, from: vec2(F32(x), F32(y)), to: vec2(F32(to_x), F32(to_y)) }
  }))

  other = opened(fragment_for(lesson_of(world.source([]), world.sheet.layout, 200)))
  expect other.plan == world.plan and other.rooms == world.rooms
}

fn three_rooms() -> World {
  world_after([
    Stroke { brush: :dig, from: vec2(140.5, 120.5), to: vec2(170.5, 120.5) },
    Stroke { brush: :dig, from: vec2(20.5, 20.5), to: vec2(60.5, 20.5) },
    Stroke { brush: :dig, from: vec2(160.5, 30.5), to: vec2(160.5, 30.5) },
    Stroke { brush: :lift, from: vec2(10.5, 20.5), to: vec2(35.5, 20.5) },
    Stroke { brush: :partition, from: vec2(155.5, 110.5), to: vec2(155.5, 120.5) },
  ])
}

const handed_out =
  "lesson=gl2IPraD3zA2gpCuRFRyYXAYeERXaHk_gv7LCfdDAQIAWN3Pz8_Pz8_Pz8_Pz8_Pwd_f3JHg39MY0I_gFNA"
    + "Y0I3gFtAY0M_Pz89M4BbwGPCN4BTwGPCP4P_zGPBd1C7___xd0ATQt9AG0LXQCNDPz8_PdPAI8LXwBvC38ATwufTPz"
    + "8_Pz8_Pz8_Pz8_Pz8_Pz8_Pz8_Pz8_Pz8_Pz8_Pz8_Pz8_Pz8_Pz8_Pz8_Pz8_Pz8_Pz8_Pz8_Pz8_Pz8_Pz8_Pz8_"
    + "Pz8-m3_Lfm9Ai0JnQJNCX0CbQz8-J4ADgveCq8Cbwl_Ak8JnwIvCb___yz8_Pz8_Pz8_Pz8_Pz8_Pogd18df02b"

// A worksheet outlasts a release, so neither the format nor the way of choosing doors may drift.
test "a link that was handed out in January 2027 still opens with the same rooms and doors" {
  world = opened(handed_out)
  expect world.source([]) == :linked(Heading { name: "Trap", question: "Why?", walk: 120 })
  expect world.plan == three_rooms().plan
  expect world.rooms.map(room => (rooms.letter(room.name), room.area(), room.door()))
    == [("A", 408, vec2(138.5, 115.5)), ("B", 537, vec2(62.5, 25.5)), ("C", 97, vec2(155.5, 28.5))]
}
