// Glints where scouts have just crossed their own trails.
import gpu
import graphics { RenderPass }
import shading { Quad, Vec2, abs, random, saturate }
import ../board
import ../household { Household, scout_count }
import ../survey { Crossing, Survey }
import ./style { Style, ample_area }

const spark_beats = 3

// Glints add up to white, and a room of half the size has four times as many on each square
// millimeter. So a small room shows only about this many on each, and they're bold, to stand out
// from its crowd of ants.
const most_per_square_mm: F32 = 0.35

// `age` is in beats.
data Spark { at: Vec2, age: F32, is_bold: Bool }

pub type Sparks { all: gpu.Buffer<Spark> }

pub fn Sparks.new(household: Household) -> Sparks {
  Sparks { all: gpu.Buffer.of(shown(household)) }
}

// Each crossing draws its lot once, so a glint that's shown lasts from one beat to the next.
fn shown(household: Household) -> List<Spark> {
  visit = household.visit else return []
  is_small = visit.room.area() < ample_area
  var all = List<(F32, Spark)>()
  for number, scout in household.scouts {
    if scout.walking != :second { continue }
    for k, crossing in reverse scout.survey.crossings {
      age = scout.survey.second_walk.size - 1 - crossing.stride
      if age >= spark_beats { break }
      spark = Spark { at: place_of(crossing, scout.survey), age: F32(age), is_bold: is_small }
      all.push((random(k * scout_count + number), spark))
    }
  }

  share = F32(visit.room.area()) * most_per_square_mm / F32(max(all.size, 1))
  all.filter_map(((lot, spark)) => if not is_small or lot < share { spark } else { none })
}

// Where the stride meets the mark. Lines that cross are never parallel.
pub fn place_of(crossing: Crossing, survey: Survey) -> Vec2 {
  (stride, mark) = (survey.second_walk[crossing.stride], survey.trail[crossing.mark].line)
  (from, to) = (board.place_of(stride.from), board.place_of(stride.to))
  (start, end) = (board.place_of(mark.from), board.place_of(mark.to))
  from.mix(to, (start - from).cross(end - start) / (to - from).cross(end - start))
}

pub fn Sparks.draw(self, edit pass: RenderPass, style: Style) {
  pass.draw_quads(
    @all,
    :add,
    spark => Quad.square(spark.at, if spark.is_bold { 1.1 } else { 0.75 }),
    (pixel, spark) => {
      life = (spark.age + style.progress) / spark_beats
      offset = pixel.uv * 2 - 1
      star = saturate(
        1 - abs(offset.x).sqrt() * 0.8 - abs(offset.y).sqrt() * 0.8 - offset.length() * 0.2
      )
      strength: F32 = if spark.is_bold { 4 } else { 1 }
      shading.rgb(3, 2.7, 2).with_alpha(saturate(star * saturate(life * 6) * (1 - life) * strength))
    },
  )
}
