// The whole sky, drawn as a disc of radius 1 whose rim is the horizon. The sun is toward the
// bottom.
//
// The projection is stereographic, so a ring in the sky is a circle on the disc. It's tilted to
// give more room to the sun's side, where most halos are.
//
// In the sky, x is to the right of someone who faces the sun, y is ahead of them, and z is up.
import vectors { Vec2, vec2, vec3 }
import ./optics { Vector }

// A place on the disc, with y pointing down.
pub type Point = Vec2<F64>

pub data Circle { center: Point, radius: F64 }

const tilt = (20.0).to_radians()
const cos_tilt = tilt.cos()
const sin_tilt = tilt.sin()

// The direction that the projection is centered on, and the one that it draws straight downward.
const pole = vec3(0.0, -sin_tilt, cos_tilt)
const downward = vec3(0.0, cos_tilt, sin_tilt)

// The direction that's `bearing` degrees to the right of the sun, and `height` above the horizon.
pub fn direction(bearing: F64, height: F64) -> Vector {
  (around, up) = (bearing.to_radians(), height.to_radians())
  vec3(around.sin() * up.cos(), around.cos() * up.cos(), up.sin())
}

pub fn bearing_of(toward: Vector) -> F64 { toward.x.atan2(toward.y).to_degrees() }
pub fn height_of(toward: Vector) -> F64 { toward.z.clamp(-1.0, 1.0).asin().to_degrees() }

pub fn project(toward: Vector) -> Point { flatten(toward, 1.0 + toward.dot(pole)) }

fn flatten(toward: Vector, depth: F64) -> Point {
  vec2(toward.x, toward.dot(downward)) * (cos_tilt / depth) - vec2(0.0, sin_tilt)
}

pub fn unproject(point: Point) -> Vector {
  flat = vec2(point.x, point.y + sin_tilt) / cos_tilt
  depth = 2.0 / (1.0 + flat.length_squared())
  vec3(flat.x * depth, 0.0, 0.0) + downward * (flat.y * depth) + pole * (depth - 1.0)
}

// The circle that shows all the sky within `degrees` of a direction.
pub fn ring_around(middle: Vector, degrees: F64) -> Circle {
  depth = degrees.to_radians().cos() + middle.dot(pole)
  Circle { center: flatten(middle, depth), radius: degrees.to_radians().sin() * cos_tilt / depth }
}

// How many steradians of sky a unit of the disc's area covers, near this direction.
pub fn sky_per_area(toward: Vector) -> F64 {
  stretch = (1.0 + toward.dot(pole)) / cos_tilt
  stretch * stretch
}
