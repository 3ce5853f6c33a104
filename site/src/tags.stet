// The label beside each room, and how those make way for each other. Sizes are in millimeters.
import shading { Vec2, abs, clamp, vec2 }
import ./board { Rectangle }
import ./rooms { Name, Room }

// A tag that has found no place isn't whole, and is only a letter in the middle of its room. One
// that's near another room has a stem, which runs straight up or down to `foot` on its own floor.
pub data Tag { key name: Name, box: Rectangle, is_whole: Bool, foot: Vec2? = none }

// `size` is that of the whole tag. `spine` has the room's floor down its middle, from the top.
data Label { name: Name, size: Vec2, bounds: Rectangle, spine: List<Vec2> } where spine.size > 0

fn Label.new(room: Room, size: Vec2) -> Label {
  claim result.name == room.name

  x = (room.bounds.low.x + room.bounds.high.x) / 2
  column = List.filled_by(board.height, row => vec2(x, F32(row) + 0.5))
  spine = column.filter(place => room.has(board.cell_at(place)))
  Label { name: room.name, size, bounds: room.bounds, spine }
}

fn around(middle: Vec2, size: Vec2) -> Rectangle {
  Rectangle { low: middle - size / 2, high: middle + size / 2 }
}

// Where its letter goes, if need be. Other tags keep off this, so they never hide a small room.
fn Label.heart(self) -> Rectangle { around(@spine[@spine.size / 2], vec2(@size.y, @size.y)) }

// A tag would rather be on the side that's away from the plaza, to keep off the tunnel. Each of
// these says whether it changes sides, and how far it slides as a part of its width.
const moves: [(Bool, F32); 18] = [
  (false, 0), (false, -0.1), (false, 0.1), (true, 0), (true, -0.1), (true, 0.1),
  (false, -0.2), (false, 0.2), (true, -0.2), (true, 0.2), (false, -0.3), (false, 0.3),
  (true, -0.3), (true, 0.3), (false, -0.4), (false, 0.4), (true, -0.4), (true, 0.4),
]

// The places where it could go, with the best first. They're all on the board.
fn Label.spots(self) -> List<Rectangle> {
  (reach, inset) = (@size.y * 0.86, @size / 2 + @size.y * 0.2)
  moves.map(((changes_sides, slide)) => {
    is_below = (@bounds.low.y > board.center.y) != changes_sides
    x = @spine[0].x + slide * @size.x
    y = if is_below { @bounds.high.y + reach } else { @bounds.low.y - reach }
    middle =
      vec2(clamp(x, inset.x, board.size.x - inset.x), clamp(y, inset.y, board.size.y - inset.y))
    around(middle, @size)
  })
}

// The places of the tags that are shown whole.
type Places { boxes: Map<Name, Rectangle> = Map() }
  // No tag covers any part of another.
  claim every name, box in @boxes {
    every other_name, other in @boxes { name == other_name or not box.overlaps(other) }
  }

// Gives a tag the first of these spots that's free, if it has no place yet.
fn Places.add(edit self, name: Name, spots: [Rectangle]) {
  if @boxes.has(name) { return }
  for spot in spots {
    if not @boxes.any((_, box) => box.overlaps(spot)) {
      @boxes[name] = spot
      return
    }
  }
}

spec fn spares_letters(name: Name, box: Rectangle, all: [Label]) -> Bool {
  every other in all { other.name == name or not other.heart().overlaps(box) }
}

// A tag's spots that keep off the other rooms' letters. Those that cover no room come first.
fn fair_spots(label: Label, all: [Label]) -> List<Rectangle> {
  claim every spot in result { spares_letters(label.name, spot, all) }

  others = all.filter(other => other.name != label.name)
  hearts = others.map(other => other.heart())
  fair = label.spots().filter(spot => not hearts.any(heart => heart.overlaps(spot)))
  fair.sorted_by(spot => {
    spot.overlaps(label.heart()) or others.any(other => other.bounds.overlaps(spot))
  })
}

// Tags choose in the order of their letters, so that they stay put as rooms are selected. But if
// that leaves the selected one out, it chooses first, and may cover a letter if it has to.
fn place(labels: [Label], selected: Name?) -> Places {
  claim every label in labels { label.name != selected or result.boxes.has(label.name) }
  claim every name, box in result.boxes { name == selected or spares_letters(name, box, labels) }

  var places = Places {}
  for label in labels { places.add(label.name, fair_spots(label, labels)) }
  chosen = labels.first_where(label => label.name == selected) else return places
  if places.boxes.has(chosen.name) { return places }

  places = Places {}
  places.add(chosen.name, fair_spots(chosen, labels) + chosen.spots())
  for label in labels { places.add(label.name, fair_spots(label, labels)) }
  places
}

// The stem is long enough to be seen, even where the tag lies partly over its own room.
fn foot_of(label: Label, box: Rectangle, all: [Label]) -> Vec2? {
  nearby = box.widened(label.size.y)
  if not all.any(other => other.name != label.name and other.bounds.overlaps(nearby)) {
    return none
  }

  label.spine.min_by(place => abs(abs(place.y - box.middle().y) - label.size.y * 1.1))
}

// `size_of` gives the size of a room's whole tag.
pub fn lay_out(all: [Room], selected: Name?, size_of: fn(Name) -> Vec2) -> List<Tag> {
  claim result.size == all.size
  claim every k, tag in result { tag.name == all[k].name }

  // No whole tag covers any part of another room's, and the selected room's is whole.
  claim every tag in result {
    every other in result {
      if tag.is_whole and other.is_whole and tag.name != other.name {
        not tag.box.overlaps(other.box)
      }
    }
  }

  claim every tag in result { tag.name != selected or tag.is_whole }

  // Only the selected room's may cover a letter.
  claim every tag in result {
    every other in result {
      if tag.is_whole and not other.is_whole and tag.name != selected {
        not other.box.overlaps(tag.box)
      }
    }
  }

  labels = all.map(room => Label(room, size_of(room.name)))
  places = place(labels, selected)
  labels.map(label => match places.boxes.get(label.name) {
    some(box) => Tag { name: label.name, box, is_whole: true, foot: foot_of(label, box, labels) }
    none => Tag { name: label.name, box: label.heart(), is_whole: false }
  })
}
