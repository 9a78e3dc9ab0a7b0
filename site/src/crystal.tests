const column = Prism { half_length: 2.0 }

fn any_direction(edit rng: Rng) -> Vector {
  vec3(rng.normal(), rng.normal(), rng.normal()).normalize_or_zero()
}

fn is_on_surface(prism: Prism, point: Vector) -> Bool {
  outside = [0, 1, 2].map(pair => point.dot(normals[pair]).abs() - apothem)
  max(outside.max() else 0.0, point.z.abs() - prism.half_length).abs() < 1e-9
}

test "a crystal's shadow is its hexagon from above, and a rectangle from the side" {
  expect column.shadow(vec3(0.0, 0.0, -1.0)).is_near(2.598, 0.001)
  expect column.shadow(vec3(1.0, 0.0, 0.0)).is_near(2.0 * 4.0, 0.001)
  expect column.shadow(vec3(0.0, 1.0, 0.0)).is_near(1.732 * 4.0, 0.001)
}

test "a ray lands on a face that's turned toward it, and crosses to another face" (seed: u32) {
  var rng = random.new(seed)
  prism = Prism { half_length: each(0.2, 2.0) }
  ray = any_direction(edit rng)
  spot = prism.lit_spot(ray, edit rng)
  expect is_on_surface(prism, spot.point) and spot.normal.dot(ray) < 0.0

  next = prism.next_spot(spot.point, ray)
  expect is_on_surface(prism, next.point) and next.normal.dot(ray) > 0.0
}

test "a crystal makes no light, and loses little" (seed: u32) {
  var rng = random.new(seed), total = 0.0
  for _ in 0..500 {
    var sum = 0.0
    column.trace(any_direction(edit rng), 1.31, edit rng, (leaving, energy) => {
      expect leaving.length().is_near(1.0, 1e-6) and energy >= 0.0
      sum += energy
    })

    expect sum <= 1.0 + 1e-9
    total += sum
  }

  expect total / 500.0 > 0.95
}

// At this angle a ray crosses the 60 degree wedge evenly, and 2 asin(1.31 sin 30) - 60 is 21.84.
test "alternate side faces bend a ray by 21.84 degrees" {
  var rng = random.new(1), bent = 0.0
  angle = (40.92).to_radians()
  ray = vec3(-angle.cos(), angle.sin(), 0.0)
  for _ in 0..1000 {
    column.trace(ray, 1.31, edit rng, (leaving, energy) => {
      if leaving.dot(ray).acos().to_degrees().is_near(21.84, 0.01) { bent += energy / 1000.0 }
    })
  }

  expect bent > 0.3
}
