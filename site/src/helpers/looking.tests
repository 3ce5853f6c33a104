// Looking at the picture, and telling its colors apart.
import shading { Vec2, vec2 }
import test_tabs { BrowserTab, TestColor, css, wait }
import ../family { Family }
import ./canvas { Lens, lens_on }

// Lets this much time pass, and then draws a frame.
pub fn look_after(tab: BrowserTab, time: Duration) {
  tab.set_gpu_drawing(false)
  wait(time - 250ms)
  tab.set_gpu_drawing(true)
  wait(250ms)
}

pub fn color_of_pixel(tab: BrowserTab, pixel: Vec2) -> TestColor {
  tab.color_at(css("canvas"), F64(pixel.x), F64(pixel.y))
}

pub fn colors_at(tab: BrowserTab, lens: Lens, places: [Vec2]) -> List<TestColor> {
  places.map(place => color_of_pixel(tab, lens.pixel_of(place)))
}

// This and the next are for when the whole board is in view.
pub fn color_at(tab: BrowserTab, x: F64, y: F64) -> TestColor {
  colors_at(tab, lens_on(tab), [vec2(F32(x), F32(y))])[0]
}

// The colors of 25 places in a square of 4 mm.
pub fn colors_near(tab: BrowserTab, x: F64, y: F64) -> List<TestColor> {
  corner = vec2(F32(x), F32(y)) - 2
  colors_at(tab, lens_on(tab), List.filled_by(25, k => corner + vec2(F32(k % 5), F32(k / 5))))
}

// The color is far from any gray, and on the same side of the grays as the household's.
pub fn is_color_of(family: Family, color: TestColor) -> Bool {
  own = hue(Int(family.color >> 16), Int((family.color >> 8) & 255), Int(family.color & 255))
  seen = hue(color.r, color.g, color.b)
  seen.length() > 30 and seen.dot(own) > 0.85 * seen.length() * own.length()
}

fn hue(r: Int, g: Int, b: Int) -> Vec2 { vec2(F32(r) - F32(g + b) / 2, F32(g - b) * 0.866) }

pub fn is_dark(color: TestColor) -> Bool { max(color.r, max(color.g, color.b)) < 45 }
pub fn is_sandstone(color: TestColor) -> Bool { 190 > color.r > color.g > color.b > 45 }

pub fn is_felt(color: TestColor) -> Bool {
  130 > color.b > color.g + 12 and color.g > color.r and color.b > 60
}

pub fn is_chalk(color: TestColor) -> Bool { color.r > color.b > 160 }
pub fn is_pink(color: TestColor) -> Bool { color.r > color.g + 20 and color.b > color.g }
pub fn is_green(color: TestColor) -> Bool { color.g > color.r + 10 and color.g > color.b + 15 }
pub fn is_blue(color: TestColor) -> Bool { color.b > 130 and color.b > color.r + 30 }
pub fn is_glint(color: TestColor) -> Bool { color.r > 245 and color.g > 200 and color.b > 170 }
pub fn is_larva(color: TestColor) -> Bool { color.r > 200 and color.g > 200 }

pub fn is_alarm(color: TestColor) -> Bool {
  color.r > 2 * color.g and color.r > 110 and color.b < color.g + 10
}

pub fn is_white(color: TestColor) -> Bool { min(color.r, min(color.g, color.b)) > 235 }
pub fn is_gold(color: TestColor) -> Bool { color.r > 220 and color.g > 170 and color.b < 100 }
pub fn is_ring(color: TestColor) -> Bool { color.r > 220 and color.g < 100 }
pub fn is_orange(color: TestColor) -> Bool { color.r > color.g + 20 and color.r > color.b + 15 }
