const up = vec3(0.0, 0.0, 1.0)

fn falling_at(degrees: F64) -> Vector {
  vec3(degrees.to_radians().sin(), 0.0, -degrees.to_radians().cos())
}

test "light that enters ice at 45 degrees goes on at 32.7" {
  parts = split(falling_at(45.0), up, 1.0 / 1.31)
  refracted = parts.refracted else panic("light can always enter ice")
  expect (refracted - falling_at(32.668)).length() < 0.0001
  expect (parts.reflected - falling_at(135.0)).length() < 0.0001
}

test "ice reflects 1.8% of light that meets it head on, and 34% at 80 degrees" {
  expect split(falling_at(0.0), up, 1.0 / 1.31).reflectance.is_near(0.018, 0.0001)
  expect split(falling_at(80.0), up, 1.0 / 1.31).reflectance.is_near(0.34, 0.005)
}

test "light can't leave ice at more than 49.8 degrees" {
  expect split(falling_at(49.7), up, 1.31).refracted is not none
  trapped = split(falling_at(49.9), up, 1.31)
  expect trapped.refracted is none and trapped.reflectance == 1.0
}

test "ice bends violet more than red" {
  expect band_at(0.0).index.is_near(1.318, 0.001)
  expect band_at(1.0).index.is_near(1.307, 0.001)
  expect band_at(0.2).color.z > 0.0 and band_at(0.2).color.x == 0.0
  expect band_at(0.8).color.x > 0.0 and band_at(0.8).color.z == 0.0
}

test "the whole spectrum is white" {
  var sum = vec3(0.0, 0.0, 0.0)
  for step in 0..1000 { sum += band_at(F64(step) / 1000.0).color / 1000.0 }
  expect (sum - vec3(1.0, 1.0, 1.0)).length() < 0.001
}
