// All that's traced for one height of the sun. Any cloud's sky can be developed from it.
import vectors { vec3 }
import ./dome
import ./film { Light }
import ./layer { Layer }
import ./meter { Glow }
import ./patch { Patch, SunHeight, patch_count }
import ./tracer

pub data Sky { sun: SunHeight, light: Light, glows: List<Glow> } where glows.size == patch_count

pub fn Sky.glow(self, patch: Patch) -> Glow { @glows[patch.number()] }

// How many rays the page traces for each height of the sun.
pub const usual_rays = 3_000_000

// Columns spread their light the widest, so they get most of the rays.
export fn trace(sun: SunHeight, rays: Int) -> Sky {
  // The meter reads the same light that's photographed, at the patch that it's listed under.
  claim result.sun == sun
  claim every number in 0..patch_count {
    result.glows[number] == Glow.of(result.light, Patch.numbered(number))
  }

  light = Light {
    clear: clear_sky(sun),
    plates: tracer.trace(:plates, sun, rays / 5),
    columns: tracer.trace(:columns, sun, rays / 5 * 3),
    tumbling: tracer.trace(:tumbling, sun, rays / 5),
  }

  glows = List.filled_by(patch_count, number => Glow.of(light, Patch.numbered(number)))
  Sky { sun, light, glows }
}

// The backdrop is painted, not traced: a deep blue that pales toward the horizon, and the sun with
// its glare. Both turn golden when the sun is low.
fn clear_sky(sun: SunHeight) -> Layer {
  toward_sun = dome.direction(0.0, F64(sun))
  daylight = 1.0 - (-F64(sun) / 18.0).exp()
  sunlight = vec3(1.0, 0.55, 0.2).mix(vec3(1.0, 0.95, 0.85), daylight)
  layer.paint(pixel => {
    toward = dome.unproject(layer.point_of(pixel))
    degrees = (toward - toward_sun).length().to_degrees()
    haze = (-max(toward.z, 0.0) * 6.0).exp()
    blue = vec3(0.0, 260.0, 1200.0) * (0.4 + daylight) + vec3(120.0, 420.0, 900.0) * haze
    glare = 400_000.0 / (1.0 + (degrees / 0.45).powi(3)) + 2500.0 * haze / (1.0 + degrees / 12.0)
    blue + sunlight * glare
  })
}
