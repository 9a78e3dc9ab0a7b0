// Cuts one patch out of the sky, and turns it the right way up.
import vectors { vec2 }
import ./dome { Point }
import ./film { Light }
import ./layer { Layer }
import ./patch { Patch, SunHeight }
import ./sky { Sky }

// A photograph is a square of this many pixels on a side. Only the circle inside that is shown.
pub const size = 128

// The light of one patch, and no more, from which any cloud's print can be developed.
pub type Negative {
  pub readonly sun: SunHeight,
  pub readonly patch: Patch,
  pub readonly light: Light,
}

pub fn Negative.new(sky: Sky, patch: Patch) -> Negative {
  // The game goes by these two to decide whether it may be printed.
  claim result.sun == sky.sun and result.patch == patch

  Negative { sun: sky.sun, patch, light: crop(sky.light, patch) }
}

fn crop(sky: Light, patch: Patch) -> Light {
  points = points_of(patch)
  Light {
    clear: sample(sky.clear, points),
    plates: sample(sky.plates, points),
    columns: sample(sky.columns, points),
    tumbling: sample(sky.tumbling, points),
  }
}

// Where each pixel of a photograph is on the dome. The corners repeat the circle's edge, since the
// sky beyond that is still hidden, and black would leave a dark fringe when the print is scaled.
fn points_of(patch: Patch) -> List<Point> {
  circle = patch.circle()
  up = patch.upward() * circle.radius
  right = vec2(-up.y, up.x)
  List.filled_by(size * size, pixel => {
    (across, down) = (from_middle(pixel % size), from_middle(pixel / size))
    circle.center + (right * across - up * down) / max(1.0, vec2(across, down).length())
  })
}

// How far a row or a column is from the middle, where the edges are at -1 and 1.
fn from_middle(line: Int) -> F64 { F64(2 * line + 1 - size) / F64(size) }

fn sample(levels: Layer, points: [Point]) -> Layer {
  layer.paint(pixel => layer.color_at(levels, points[pixel]), pixel_count: points.size)
}
