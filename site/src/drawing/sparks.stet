// A glint wherever a scout has just crossed her own trail.
import gpu
import graphics { RenderPass }
import shading { Quad, Vec2, abs, saturate }
import ../board
import ../household { Household }
import ../survey { Crossing, Survey }
import ./style { Style }

const spark_beats = 3

// `age` is in beats.
data Spark { at: Vec2, age: F32 }

pub type Sparks { all: gpu.Buffer<Spark> }

pub fn Sparks.new(household: Household) -> Sparks {
  var all = List<Spark>()
  for scout in household.scouts {
    if scout.walking != :second { continue }
    for crossing in reverse scout.survey.crossings {
      age = scout.survey.second_walk.size - 1 - crossing.stride
      if age >= spark_beats { break }
      all.push(Spark { at: place_of(crossing, scout.survey), age: F32(age) })
    }
  }

  Sparks { all: gpu.Buffer.of(all) }
}

// Where the stride meets the mark. Lines that cross are never parallel.
pub fn place_of(crossing: Crossing, survey: Survey) -> Vec2 {
  (stride, mark) = (survey.second_walk[crossing.stride], survey.trail[crossing.mark].line)
  (from, to) = (board.place_of(stride.from), board.place_of(stride.to))
  (start, end) = (board.place_of(mark.from), board.place_of(mark.to))
  from.mix(to, (start - from).cross(end - start) / (to - from).cross(end - start))
}

pub fn Sparks.draw(self, edit pass: RenderPass, style: Style) {
  pass.draw_quads(
    @all,
    :add,
    spark => Quad.square(spark.at, 0.75),
    (pixel, spark) => {
      life = (spark.age + style.progress) / spark_beats
      offset = pixel.uv * 2 - 1
      star = saturate(
        1 - abs(offset.x).sqrt() * 0.8 - abs(offset.y).sqrt() * 0.8 - offset.length() * 0.2
      )
      shading.rgb(3, 2.7, 2).with_alpha(star * saturate(life * 6) * (1 - life))
    },
  )
}
