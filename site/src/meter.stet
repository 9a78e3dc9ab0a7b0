// The camera's light meter, which says roughly how much halo light there is in a patch.
import json { Json }
import vectors { vec2 }
import ./cloud { Cloud }
import ./film { Light }
import ./layer { Layer }
import ./patch { Patch }

// The light that it takes to fill each of the meter's bars. With steps as coarse as these, it takes
// about four good photographs to settle a cloud.
const bars = [250, 500, 1000, 2000, 4000, 8000, 16_000, 32_000]

pub const bar_count = bars.size

// The meter looks at a grid of spots, with this many from the patch's middle to its edge.
const spots = 20

// What one share of each kind adds to a patch, as the average of red, green and blue together.
pub data Glow { plates: u32, columns: u32, tumbling: u32 }
pub Glow is Json

pub fn Glow.of(light: Light, patch: Patch) -> Glow {
  circle = patch.circle()
  var pixels = List<Int>()
  for row in -spots..=spots {
    for column in -spots..=spots {
      if row * row + column * column > spots * spots { continue }
      offset = vec2(F64(column), F64(row)) * (circle.radius / F64(spots))
      pixels.push(layer.pixel_at(circle.center + offset))
    }
  }

  Glow {
    plates: average(light.plates, pixels),
    columns: average(light.columns, pixels),
    tumbling: average(light.tumbling, pixels),
  }
}

fn average(levels: Layer, pixels: [Int]) -> u32 {
  total = pixels.sum(at => Int(levels[3 * at]) + levels[3 * at + 1] + levels[3 * at + 2])
  u32(total / pixels.size)
}

// How many bars a cloud fills.
pub fn Glow.reading(self, cloud: Cloud) -> Int {
  light =
    cloud.plates * Int(@plates) + cloud.columns * Int(@columns) + cloud.tumbling * Int(@tumbling)
  bars.count(bar => light >= bar)
}
