// The camera's light meter, which says roughly how much halo light there is in a patch.
import json { Json }
import vectors { vec2 }
import ./cloud { Cloud }
import ./film { Light }
import ./layer { Layer }
import ./patch { Patch }

// The light that it takes to fill each of the meter's bars. With steps as coarse as these, it takes
// about four good photographs to settle a cloud.
const bars = [250, 500, 1000, 2000, 4000, 8000, 16_000, 32_000]

pub const bar_count = bars.size

// The meter looks at a grid of spots, with this many from the patch's middle to its edge.
const spots = 20

// What one share of each kind adds to a patch, as the average of red, green and blue together.
pub data Glow { plates: u32, columns: u32, tumbling: u32 }
pub Glow is Json

pub fn Glow.of(light: Light, patch: Patch) -> Glow {
  circle = patch.circle()
  var pixels = List<Int>()
  for row in -spots..=spots {
    for column in -spots..=spots {
      if row * row + column * column > spots * spots { continue }
      offset = vec2(F64(column), F64(row)) * (circle.radius / F64(spots))
      pixels.push(layer.pixel_at(circle.center + offset))
    }
  }

  Glow {
    plates: average(light.plates, pixels),
    columns: average(light.columns, pixels),
    tumbling: average(light.tumbling, pixels),
  }
}

fn average(levels: Layer, pixels: [Int]) -> u32 {
  total = pixels.sum(at => Int(levels[3 * at]) + levels[3 * at + 1] + levels[3 * at + 2])
  u32(total / pixels.size)
}

spec fn light_of(glow: Glow, cloud: Cloud) -> Int {
  cloud.plates * glow.plates + cloud.columns * glow.columns + cloud.tumbling * glow.tumbling
}

// The meter's rule, which shares nothing with the code that reads it. There are eight bars. The
// first takes 250 of light, and each of the others takes twice as much as the one before.
pub spec fn shows(reading: Int, glow: Glow, cloud: Cloud) -> Bool {
  light = light_of(glow, cloud)
  0 <= reading <= 8
    and (reading == 0 or light >= 250 << (reading - 1))
    and (reading == 8 or light < 250 << reading)
}

// How many bars a cloud fills.
pub fn Glow.reading(self, cloud: Cloud) -> Int {
  claim every reading: Int { (result == reading) == shows(reading, self, cloud) }

  // No reading runs off the end of the meter that's drawn, and that has no bar to spare.
  claim result <= bar_count and bar_count == 8

  light =
    cloud.plates * Int(@plates) + cloud.columns * Int(@columns) + cloud.tumbling * Int(@tumbling)
  bars.count(bar => light >= bar)
}

// The meter never calls the brighter of two clouds the dimmer, and never calls two clouds alike if
// one is twice as bright, unless both are off the same end of its scale.
pub proof fn is_a_fair_guide(glow: Glow, dim: Cloud, bright: Cloud) {
  claim if light_of(glow, dim) <= light_of(glow, bright) {
    glow.reading(dim) <= glow.reading(bright)
  }

  claim if 2 * light_of(glow, dim) <= light_of(glow, bright) {
    glow.reading(dim) < glow.reading(bright) or glow.reading(bright) == 0 or glow.reading(dim) == 8
  }
}
