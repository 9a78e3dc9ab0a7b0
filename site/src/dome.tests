import math { tau }

test "the horizon is the rim, with the sun's side at the bottom and its right on the right" {
  expect project(direction(F64(each(0..12)) * 30.0, 0.0)).length().is_near(1.0, 1e-9)
  expect (project(direction(0.0, 0.0)) - vec2(0.0, 1.0)).length() < 1e-9
  expect project(direction(40.0, 30.0)).x > 0.0
}

test "a point of the disc leads back to its bearing and height" {
  (bearing, height) = (each(-170.0, -22.0, 0.0, 90.0), each(0.0, 35.0, 89.0))
  back = unproject(project(direction(bearing, height)))
  expect bearing_of(back).is_near(bearing, 1e-6) and height_of(back).is_near(height, 1e-6)
}

test "a ring's circle is the same angle from its middle all the way round" {
  middle = direction(each(0.0, 130.0), each(10.0, 90.0))
  circle = ring_around(middle, 22.0)
  turn = F64(each(0..6))
  edge = unproject(circle.center + vec2(turn.cos(), turn.sin()) * circle.radius)
  expect edge.dot(middle).acos().to_degrees().is_near(22.0, 1e-6)
}

test "the disc covers half of a sphere" {
  var total = 0.0
  for row in -100..100 {
    for column in -100..100 {
      point = vec2(F64(column) + 0.5, F64(row) + 0.5) / 100.0
      if point.length() < 1.0 { total += sky_per_area(unproject(point)) / 10_000.0 }
    }
  }

  expect total.is_near(tau, 0.02)
}
