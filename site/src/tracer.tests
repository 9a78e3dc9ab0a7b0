// The angles here come from the textbook formulas for each halo, with an index of 1.311 for green.

const rays = 60_000

fn color_toward(light: Layer, bearing: F64, height: F64) -> [Int; 3] {
  at = 3 * layer.pixel_at(dome.project(dome.direction(bearing, height)))
  [light[at], light[at + 1], light[at + 2]]
}

fn green(light: Layer, bearing: F64, height: F64) -> Int { color_toward(light, bearing, height)[1] }

// The angle in a range, to a quarter of a degree, that has the highest level.
fn brightest(from: Int, to: Int, level: fn(F64) -> Int) -> F64 {
  angles = List.filled_by(4 * (to - from), step => F64(from) + F64(step) / 4.0)
  angles.max_by(angle => level(angle)) else panic("the range is empty")
}

test "tumbling crystals make rings of 22 and 46 degrees, which are red inside" {
  light = trace(:tumbling, 20, rays)
  expect brightest(5, 35, above => green(light, 0.0, 20.0 + above)).is_near(22.3, 0.5)
  expect brightest(40, 60, above => green(light, 0.0, 20.0 + above)).is_near(47.0, 1.2)
  expect green(light, 0.0, 39.0) * 10 < green(light, 0.0, 42.5)

  [red, _, blue] = color_toward(light, 0.0, 41.75)
  expect red > 2 * blue
}

test "plates make a sundog, which leaves the ring as the sun climbs" {
  (sun, bearing) = each((5, 22.1), (20, 24.8), (40, 36.6))
  light = trace(:plates, sun, rays)
  expect brightest(10, 60, aside => green(light, aside, F64(sun))).is_near(bearing + 0.4, 0.7)
}

test "plates make an arc round the zenith under a low sun, and along the horizon under a high one" {
  (sun, from, to, height) = each((20, 50, 88, 66.1), (65, 5, 40, 18.7))
  light = trace(:plates, sun, rays)
  expect brightest(from, to, up => green(light, 4.0, up)).is_near(height, 1.0)
}

test "plates leave the top of the ring dark, and columns light it up" {
  expect green(trace(:plates, 20, rays), 0.0, 42.5) < 10
  columns = trace(:columns, 20, rays)
  expect brightest(30, 55, up => green(columns, 0.0, up)).is_near(42.4, 0.6)
  expect green(columns, 0.0, 42.5) > 10 * green(columns, 25.0, 22.0)
}

test "more rays make a halo smoother, and no brighter" {
  kind = each(Kind.plates, Kind.columns, Kind.tumbling)
  few = trace(kind, 30, rays / 3).sum(level => F64(level))
  many = trace(kind, 30, rays).sum(level => F64(level))
  expect (few / many).is_near(1.0, 0.05)
}

test "a share is worth the same whether it's gathered in rings or in pixels" {
  sun = dome.direction(0.0, 30.0)
  (rings, pixels) = (gather_in_rings(sun, rays), gather_in_pixels(:tumbling, sun, rays))
  var in_rings = 0.0, in_pixels = 0.0
  for at, level in rings {
    if layer.point_of(at / 3).length() < 1.0 {
      in_rings += F64(level)
      in_pixels += F64(pixels[at])
    }
  }

  expect (in_rings / in_pixels).is_near(1.0, 0.03)
}
