// What the shaders of a household's things have in common.
import shading { Rgb, saturate }

// `progress` is how far the household is through its beat, and `pixel` is the width of one in
// millimeters.
pub data Style { color: Rgb, progress: F32, pixel: F32 }

// In a room of fewer square millimeters than this, all that happens is too much to draw in full.
pub const ample_area = 400

// How much of a pixel a line covers, from the pixel's distance to the middle of the line.
pub fn line_coverage(distance: F32, radius: F32, pixel: F32) -> F32 {
  saturate((radius - distance) / pixel + 0.5)
}
