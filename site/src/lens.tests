import vectors { vec3 }

// A sky whose red says how high each pixel is, and whose green says how far it is from the sun's
// bearing, in hundredths of a degree.
fn marked_sky() -> Light {
  marks = layer.paint(pixel => {
    toward = dome.unproject(layer.point_of(pixel))
    vec3(dome.height_of(toward), dome.bearing_of(toward), 0.0) * 100.0
  })

  dark = layer.paint(_ => vec3(0.0, 0.0, 0.0))
  Light { clear: dark, plates: dark, columns: marks, tumbling: dark }
}

fn degrees_at(photo: Light, column: Int, row: Int, width: Int = size) -> (F64, F64) {
  at = 3 * (row * width + column)
  (F64(photo.columns[at + 1]) / 100.0, F64(photo.columns[at]) / 100.0)
}

test "a photograph reaches ten degrees each way, and is upright and not mirrored" {
  bearing = each(-120, -30, 30, 120)
  photo = crop(marked_sky(), Patch { bearing, height: 24 })
  (top, bottom) = (degrees_at(photo, 64, 0), degrees_at(photo, 64, 127))
  expect top.1.is_near(34.0, 0.2) and bottom.1.is_near(14.0, 0.2)
  expect top.0.is_near(F64(bearing.abs()), 0.2) and bottom.0.is_near(F64(bearing.abs()), 1.5)

  (left, right) = (degrees_at(photo, 0, 64), degrees_at(photo, 127, 64))
  expect (right.0 > left.0) == (bearing > 0)
  middle = dome.direction(F64(bearing.abs()), 24.0)
  for edge in [left, right] {
    expect dome.direction(edge.0, edge.1).dot(middle).acos().to_degrees().is_near(9.92, 0.05)
  }

  expect photo.plates.all(level => level == 0)
}

// The margin is for the pixels that the patch's edge runs through.
test "a negative holds none of the light from outside its patch, even in its corners" {
  (bearing, height) = each((-40, 30), (0, 10), (180, 20), (60, 90))
  middle = dome.direction(F64(bearing.abs()), F64(height))
  outside = layer.paint(pixel => {
    degrees = dome.unproject(layer.point_of(pixel)).dot(middle).acos().to_degrees()
    vec3(1.0, 1.0, 1.0) * if degrees > 10.5 { 60_000.0 } else { 7.0 }
  })

  light = Light { clear: outside, plates: outside, columns: outside, tumbling: outside }
  photo = crop(light, Patch { bearing, height })
  for levels in [photo.clear, photo.plates, photo.columns, photo.tumbling] {
    expect levels.size == 3 * size * size and levels.count(level => level != 7) == 0
  }
}

test "each kind's light stays in its own layer of a negative" {
  [clear, plates, columns, tumbling] = [1.0, 2.0, 3.0, 4.0].map(level => {
    layer.paint(_ => vec3(level, level, level))
  }) else panic("there are four")

  photo = crop(Light { clear, plates, columns, tumbling }, Patch { bearing: 24, height: 20 })
  expect [photo.clear[0], photo.plates[0], photo.columns[0], photo.tumbling[0]] == [1, 2, 3, 4]
}

// The dome's scale changes across a picture, so this measures on the dome, and not in degrees.
test "a wide picture reaches twice as far each way, and is upright and not mirrored" {
  bearing = each(-120, -40, 40, 120)
  wide = crop_wide(marked_sky(), Patch { bearing, height: 30 })
  [top, bottom, left, right] = [(128, 0), (128, 255), (0, 128), (255, 128)].map(((column, row)) => {
    degrees_at(wide, column, row, width: 256)
  }) else panic("there are four")

  expect top.1 > 45.0 and bottom.1 < 15.0 and (right.0 > left.0) == (bearing > 0)
  ring = Patch { bearing: bearing.abs(), height: 30 }.circle()
  for edge in [top, bottom, left, right] {
    reach = (dome.project(dome.direction(edge.0, edge.1)) - ring.center).length()
    expect (reach / ring.radius).is_near(127.5 / 64.0, 0.002)
  }
}

// The margin is for the pixel in which a low photograph touches the horizon.
test "the middle of a wide picture has just the photograph's light, so that no arc is broken" {
  (bearing, height) = each((-40, 30), (0, 54), (46, 10), (180, 20), (60, 90))
  (sky, patch) = (marked_sky(), Patch { bearing, height })
  (photo, wide) = (crop(sky, patch), crop_wide(sky, patch))
  for row in 0..128 {
    for column in 0..128 {
      if (F64(column) - 63.5).hypot(F64(row) - 63.5) > 63.0 { continue }
      expect degrees_at(wide, column + 64, row + 64, width: 256) == degrees_at(photo, column, row)
    }
  }
}

test "in a wide picture, the ground gives no light, and the sky gives all of its own" {
  (bearing, height) = each((0, 10), (46, 10), (-100, 14), (180, 10))
  patch = Patch { bearing, height }
  even = layer.paint(_ => vec3(900.0, 900.0, 900.0))
  wide = crop_wide(Light { clear: even, plates: even, columns: even, tumbling: even }, patch)
  heights = points_of(patch, 256).map(point => dome.height_of(dome.unproject(point)))
  expect heights.count(degrees => degrees < 0.0) > 3000
  for levels in [wide.clear, wide.plates, wide.columns, wide.tumbling] {
    for at, level in levels {
      if heights[at / 3] < 0.0 { expect level == 0 }
      if heights[at / 3] > 0.2 { expect level == 900 }
    }
  }
}
