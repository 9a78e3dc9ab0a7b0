// Follows a ray through one hexagonal prism of ice. All of this is in the crystal's own frame,
// where its main axis is z and each side of its hexagon is 1 long.
import random { Rng }
import vectors { vec3 }
import ./optics { Vector }

// The distance from the axis to each side face, which is half the square root of 3.
const apothem = 0.8660254037844386

// The eight faces come in parallel pairs, and these are their normals. The last pair is the ends.
const normals = [
  vec3(1.0, 0.0, 0.0),
  vec3(0.5, apothem, 0.0),
  vec3(-0.5, apothem, 0.0),
  vec3(0.0, 0.0, 1.0),
]

const ends = 3

// A ray is dropped once it's this faint, or has met this many faces from the inside.
const faintest = 0.002
const most_bounces = 12

pub data Prism { half_length: F64 }

// A place on the surface, with the normal that points out of the crystal there.
data Spot { point: Vector, normal: Vector }

// The area of the crystal's shadow, which is how much light it catches.
pub fn Prism.shadow(self, ray: Vector) -> F64 {
  var area = 0.0
  for pair in 0..normals.size { area += @shadow_of(pair, ray) }
  area
}

fn Prism.shadow_of(self, pair: Int, ray: Vector) -> F64 {
  area = if pair == ends { 3.0 * apothem } else { 2.0 * @half_length }
  area * ray.dot(normals[pair]).abs()
}

// Sends a ray of energy 1 at a random spot of the crystal. Each face that it meets lets some of it
// go, and `emit` is given the direction and the energy of that part.
pub fn Prism.trace(self, ray: Vector, index: F64, edit rng: Rng, emit: fn(Vector, F64)) {
  var spot = @lit_spot(ray, edit rng)
  entry = optics.split(ray, spot.normal, 1.0 / index)
  emit(entry.reflected, entry.reflectance)

  var heading = entry.refracted else return
  var energy = 1.0 - entry.reflectance
  for _ in 0..most_bounces {
    spot = @next_spot(spot.point, heading)
    parts = optics.split(heading, -spot.normal, index)
    if parts.refracted is some(leaving) { emit(leaving, energy * (1.0 - parts.reflectance)) }
    heading = parts.reflected
    energy *= parts.reflectance
    if energy < faintest { return }
  }
}

// Picks where a ray lands, with the same chance for every part of the shadow.
fn Prism.lit_spot(self, ray: Vector, edit rng: Rng) -> Spot {
  var pair = 0, area = rng.float() * @shadow(ray)
  while pair < ends and area >= @shadow_of(pair, ray) {
    area -= @shadow_of(pair, ray)
    pair += 1
  }

  normal = if ray.dot(normals[pair]) < 0.0 { normals[pair] } else { -normals[pair] }
  if pair == ends {
    return Spot { point: in_hexagon(edit rng) + normal * @half_length, normal }
  }

  across = rng.float() - 0.5
  along = (2.0 * rng.float() - 1.0) * @half_length
  Spot { point: normal * apothem + vec3(-normal.y * across, normal.x * across, along), normal }
}

fn in_hexagon(edit rng: Rng) -> Vector {
  loop {
    point = vec3((2.0 * rng.float() - 1.0) * apothem, 2.0 * rng.float() - 1.0, 0.0)
    if point.dot(normals[1]).abs() <= apothem and point.dot(normals[2]).abs() <= apothem {
      return point
    }
  }
}

// Finds where a ray inside the crystal next meets its surface.
fn Prism.next_spot(self, from: Vector, heading: Vector) -> Spot {
  var nearest = F64.infinity(), normal = normals[0]
  for pair, axis in normals {
    speed = heading.dot(axis)
    if speed == 0.0 { continue }

    reach = if pair == ends { @half_length } else { apothem }
    distance = (reach.copysign(speed) - from.dot(axis)) / speed
    if distance < nearest { (nearest, normal) = (distance, axis * speed.sign()) }
  }

  Spot { point: from + heading * nearest, normal }
}
