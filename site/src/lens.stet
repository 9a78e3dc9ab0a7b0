// Cuts one patch out of the sky, with or without what's around it, and turns it the right way up.
import vectors { vec2 }
import ./dome { Point }
import ./film { Light, Pixels }
import ./layer { Layer }
import ./optics { Color }
import ./patch { Patch, SunHeight }
import ./sky { Sky }

// A photograph is a square of this many pixels on a side. Only the circle inside that is shown.
pub const size = 128

// The light of one patch, and no more, from which any cloud's print can be developed.
pub type Negative {
  pub readonly sun: SunHeight,
  pub readonly patch: Patch,
  pub readonly light: Light,
}

pub fn Negative.new(sky: Sky, patch: Patch) -> Negative {
  // The game goes by these two to decide whether it may be printed.
  claim result.sun == sky.sun and result.patch == patch

  Negative { sun: sky.sun, patch, light: crop(sky.light, patch) }
}

// A wide picture takes in twice a photograph's width, at the same scale.
pub const wide_size = 2 * size

// A photograph's negative, and the light of the wide picture that has it in the middle.
pub type WideNegative { pub readonly photograph: Negative, pub readonly around: Light }
  claim @photograph.light.clear.size == 3 * size * size
  claim @around.clear.size == 3 * wide_size * wide_size

pub fn WideNegative.new(sky: Sky, patch: Patch) -> WideNegative {
  claim result.photograph == Negative(sky, patch)

  WideNegative { photograph: Negative(sky, patch), around: crop_wide(sky.light, patch) }
}

fn crop(sky: Light, patch: Patch) -> Light {
  light_at(sky, points_of(patch, size), (color, _) => color)
}

// The ground gives no light, so it's black at every exposure. The sky fades into it over its last
// pixel, which keeps the horizon smooth.
fn crop_wide(sky: Light, patch: Patch) -> Light {
  points = points_of(patch, wide_size)
  pixel_width = 2.0 * patch.circle().radius / F64(size)
  sky_parts = points.map(point => ((1.0 - point.length()) / pixel_width).clamp(0.0, 1.0))
  light_at(sky, points, (color, pixel) => color * sky_parts[pixel])
}

// A picture with a pixel for each point of the dome. `shade` is given each pixel's color and index.
fn light_at(sky: Light, points: [Point], shade: fn(Color, Int) -> Color) -> Light {
  each_layer(sky, levels => {
    layer.paint(
      pixel => shade(layer.color_at(levels, points[pixel]), pixel),
      pixel_count: points.size,
    )
  })
}

fn each_layer(sky: Light, cut: fn(Layer) -> Layer) -> Light {
  Light {
    clear: cut(sky.clear),
    plates: cut(sky.plates),
    columns: cut(sky.columns),
    tumbling: cut(sky.tumbling),
  }
}

// Where each pixel of a picture that's centered on the patch is on the dome. The corners repeat the
// circle's edge, since the sky beyond a photograph is still hidden, and black would leave a dark
// fringe when the print is scaled.
fn points_of(patch: Patch, width: Size) -> List<Point> {
  circle = patch.circle()
  up = patch.upward() * circle.radius
  right = vec2(-up.y, up.x)
  edge = F64(width) / F64(size)
  List.filled_by(width * width, pixel => {
    (across, down) = (from_middle(pixel % width, width), from_middle(pixel / width, width))
    circle.center + (right * across - up * down) / max(1.0, vec2(across, down).length() / edge)
  })
}

// How far a row or a column is from the middle, where a photograph's edges are at -1 and 1.
fn from_middle(line: Int, width: Size) -> F64 { F64(2 * line + 1 - width) / F64(size) }

// The pixel of a photograph that lies at one of a wide picture's, or none outside the ring.
pub spec fn in_ring(pixel: Int) -> Int? {
  (column, row) = (pixel % 256 - 64, pixel / 256 - 64)
  (across, down) = (2 * column - 127, 2 * row - 127)
  if across * across + down * down <= 128 * 128 { row * 128 + column } else { none }
}

// Whether a wide print is the photograph's inside the ring, and the sky around it everywhere else.
pub spec fn is_inset(wide: Pixels, print: Pixels, around: Pixels) -> Bool {
  wide.size == around.size and every at in 0..wide.size {
    wide[at] == if in_ring(at / 4) is some(pixel) { print[4 * pixel + at % 4] } else { around[at] }
  }
}

// Lays a photograph's print in the middle of a wide one.
pub fn inset(print: Pixels, around: Pixels) -> Pixels {
  require print.size == 4 * size * size and around.size == 4 * wide_size * wide_size

  claim is_inset(result, print, around)

  var wide = copy around
  for pixel in 0..wide_size * wide_size {
    invariant wide.size == around.size
    invariant every at in 0..wide.size {
      wide[at]
        == if at < 4 * pixel and in_ring(at / 4) is some(from) {
          print[4 * from + at % 4]
        } else {
          around[at]
        }
    }

    (column, row) = (pixel % wide_size - size / 2, pixel / wide_size - size / 2)
    (across, down) = (2 * column + 1 - size, 2 * row + 1 - size)
    if across * across + down * down > size * size { continue }
    for part in 0..4 {
      wide[4 * pixel + part] = print[4 * (row * size + column) + part]
    }
  }

  wide
}
