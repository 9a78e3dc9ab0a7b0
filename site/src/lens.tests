import vectors { vec3 }

// A sky whose red says how high each pixel is, and whose green says how far it is from the sun's
// bearing, in hundredths of a degree.
fn marked_sky() -> Light {
  marks = layer.paint(pixel => {
    toward = dome.unproject(layer.point_of(pixel))
    vec3(dome.height_of(toward), dome.bearing_of(toward), 0.0) * 100.0
  })

  dark = layer.paint(_ => vec3(0.0, 0.0, 0.0))
  Light { clear: dark, plates: dark, columns: marks, tumbling: dark }
}

fn degrees_at(photo: Light, column: Int, row: Int) -> (F64, F64) {
  at = 3 * (row * size + column)
  (F64(photo.columns[at + 1]) / 100.0, F64(photo.columns[at]) / 100.0)
}

test "a photograph reaches ten degrees each way, and is upright and not mirrored" {
  bearing = each(-120, -30, 30, 120)
  photo = crop(marked_sky(), Patch { bearing, height: 24 })
  (top, bottom) = (degrees_at(photo, 64, 0), degrees_at(photo, 64, 127))
  expect top.1.is_near(34.0, 0.2) and bottom.1.is_near(14.0, 0.2)
  expect top.0.is_near(F64(bearing.abs()), 0.2) and bottom.0.is_near(F64(bearing.abs()), 1.5)

  (left, right) = (degrees_at(photo, 0, 64), degrees_at(photo, 127, 64))
  expect (right.0 > left.0) == (bearing > 0)
  middle = dome.direction(F64(bearing.abs()), 24.0)
  for edge in [left, right] {
    expect dome.direction(edge.0, edge.1).dot(middle).acos().to_degrees().is_near(9.92, 0.05)
  }

  expect photo.plates.all(level => level == 0)
}
