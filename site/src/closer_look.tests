// How a closer look at a room shows the followed scout's walks and crossings, at 1280 by 720.
import shading { Vec2, direction, vec2 }
import test_tabs { BrowserTab, TestColor, css }
import ./board
import ./drawing/sparks
import ./geometry { Segment }
import ./helpers/browsers { open_on_bare_rock }
import ./helpers/canvas { Lens, click_at, close_lens_on }
import ./helpers/looking { color_of_pixel, is_gold, is_ring, is_white, look_after }
import ./helpers/worlds { finish_stroke }
import ./opening
import ./plan { Stroke }
import ./sheet { Sheet }
import ./world { World }

with test_tabs

// Where the picture should have her things, in pixels from the canvas's top left. Nothing is looked
// for within `reach` of the scout, since she and her own ring are drawn over it.
data Sight {
  marks: List<Line>,
  strides: List<Line>,
  crossings: List<Vec2>,
  scout: Vec2,
  reach: F32,
}

data Line { from: Vec2, to: Vec2 }

// Digs a room with one click, and looks closer eight seconds into the second walk. Her walks are
// worked out again here, to learn where they should be.
fn look_into(tab: BrowserTab, click: Vec2) -> Sight {
  var world = opening.first_world(), time = 8s
  world.load(Sheet.ready_made(:bare))
  world.advance(6.0)
  dug = place_clicked(tab, click)
  finish_stroke(edit world, Stroke { brush: :dig, from: dug, to: dug })
  while world.colony.household(:clover).stage() != :second_walk {
    world.advance(0.25)
    time += 250ms
  }

  world.advance(8.0)
  click_at(tab, F64(click.x), F64(click.y))
  tab.click("Look closer")
  look_after(tab, time)

  lens = close_lens_on(tab, world.rooms[0].bounds)
  scout = world.colony.household(:clover).scouts[299]
  hers = scout.survey
  expect tab.texts(css(".areas dd"))[0] == "{world.rooms[0].area()} mm²"
  expect tab.texts(css(".crossings")) == ["{hers.crossings.size} crossings"]
  Sight {
    marks: hers.trail.map(mark => line_at(mark.line, lens)),
    strides: hers.second_walk.map(stride => line_at(stride, lens)),
    crossings: hers.crossings.map(crossing => lens.pixel_of(sparks.place_of(crossing, hers))),
    scout: lens.pixel_of(scout.ant.from.mix(scout.ant.at, world.progress_of(:clover))),
    reach: 2 * F32(lens.scale),
  }
}

// The picture's height is rounded to whole pixels, so a click lands a hair nearer to its middle.
fn place_clicked(tab: BrowserTab, click: Vec2) -> Vec2 {
  height = tab.bounding_box(css("canvas")).height
  vec2(shading.mix(board.center.x, click.x, F32(height / height.round())), click.y)
}

fn line_at(line: Segment, lens: Lens) -> Line {
  Line {
    from: lens.pixel_of(board.place_of(line.from)),
    to: lens.pixel_of(board.place_of(line.to)),
  }
}

fn Line.distance_to(self, place: Vec2) -> F32 { board.distance_to_line(place, @from, @to) }

// The middles of the pixels that these places are in, apart from any that are near the scout.
fn Sight.pixels_at(self, places: [Vec2]) -> List<Vec2> {
  pixels = places.map(place => place.map(shading.floor) + 0.5)
  pixels.filter(pixel => (pixel - @scout).length() > @reach)
}

// No ring of 12 pixels across reaches this far.
fn Sight.is_between_rings(self, pixel: Vec2) -> Bool {
  @crossings.all(crossing => (pixel - crossing).length() > 6)
}

fn around(middle: Vec2, radius: F32) -> List<Vec2> {
  List.filled_by(8, k => middle + direction(F32(k) * 0.785) * radius)
}

fn expect_small_rings(tab: BrowserTab, sight: Sight) {
  clear = sight.crossings.filter(place => (place - sight.scout).length() > sight.reach + 6)
  expect clear.size > 20
  for crossing in clear {
    rim = sight.pixels_at(around(crossing, 3) + around(crossing, 4) + around(crossing, 5))
    expect rim.any(pixel => is_ring(color_of_pixel(tab, pixel)))
  }

  beyond = clear.flat_map(place => around(place, 7) + around(place, 10) + around(place, 14))
  for pixel in sight.pixels_at(beyond) {
    if sight.is_between_rings(pixel) { expect not is_ring(color_of_pixel(tab, pixel)) }
  }
}

// The walk shows between the rings, and none of its color is over a pixel and a half from it. The
// places that are looked at are all on the second walk's dashes.
fn expect_thin_walk(
  tab: BrowserTab,
  sight: Sight,
  walk: [Line],
  is_its_color: fn(TestColor) -> Bool,
) {
  parts: List<F32> = [0.1, 0.2, 0.3, 0.6, 0.7, 0.8]
  along = sight.pixels_at(walk.flat_map(line => parts.map(part => line.from.mix(line.to, part))))
  between = along.filter(pixel => sight.is_between_rings(pixel))
  expect between.size > 20
  expect between.count(pixel => is_its_color(color_of_pixel(tab, pixel))) * 4 > between.size * 3
  for k in 0..along.size by 5 {
    for pixel in sight.pixels_at(around(along[k], 2.5)) {
      if walk.all(line => line.distance_to(pixel) > 1.5) {
        expect not is_its_color(color_of_pixel(tab, pixel))
      }
    }
  }
}

// The rooms are of 90 and 97 mm², and of 63 and 36 where the slab's edge cuts them short.
test "in any room of one click, each crossing has a small ring, and both walks show between them" {
  set_time_limit(15m)
  tab = open_on_bare_rock()
  sight = look_into(tab, each(vec2(40, 40), vec2(150.5, 110.5), vec2(5, 5), vec2(1, 72)))
  expect_small_rings(tab, sight)
  expect_thin_walk(tab, sight, sight.marks, is_white)
  expect_thin_walk(tab, sight, sight.strides, is_gold)
}
