// Sends sunlight through many crystals of one kind, and gathers it into a picture of the sky. No
// halo is known to this code. They all come from the shape of the crystals and the way they hang.
import math { pi, tau }
import random { Rng }
import vectors { vec3 }
import ./cloud { Kind }
import ./crystal { Prism }
import ./dome
import ./layer { Layer }
import ./optics { Color, Vector }
import ./patch { SunHeight }

// A share that scattered its light evenly would give this level in every direction.
const even_level = 100.0

// How far a plate or a column rocks from level, as a standard deviation in radians.
const wobble = (0.6).to_radians()

// The light of tumbling crystals is gathered in this many rings around the sun.
const ring_count = 600

table prism_of(kind: Kind) -> Prism {
  :plates   => Prism { half_length: 0.25 }
  :columns  => Prism { half_length: 2.0 }
  :tumbling => Prism { half_length: 1.0 }
}

// The light that one share of a kind puts in the sky. It's the same every time.
pub fn trace(kind: Kind, sun: SunHeight, rays: Int) -> Layer {
  toward_sun = dome.direction(0.0, F64(sun))
  match kind {
    :plates | :columns => gather_in_pixels(kind, toward_sun, rays)
    :tumbling => gather_in_rings(toward_sun, rays)
  }
}

fn gather_in_pixels(kind: Kind, sun: Vector, rays: Int) -> Layer {
  var sums = layer.blank()
  caught = scatter(kind, sun, rays, (from, color) => {
    if from.z > 0.0 { sums[layer.pixel_at(dome.project(from))] += color }
  })

  // A pixel gathers from both sides of the sun.
  area = 2.0 / F64(layer.width * layer.width)
  smoothed(List.filled_by(sums.size, pixel => {
    levels(sums[pixel] / caught, area * dome.sky_per_area(dome.unproject(layer.point_of(pixel))))
  }))
}

// Tumbling crystals favor no direction, so their light depends only on the angle from the sun.
// Gathering it in rings gives a smooth picture from few rays. A ring is measured by its straight
// distance from the sun, which is at most 2, and a cap that reaches a distance d has area πd².
fn gather_in_rings(sun: Vector, rays: Int) -> Layer {
  thickness = 2.0 / F64(ring_count)
  var sums = List.filled(ring_count, vec3(0.0, 0.0, 0.0))
  caught = scatter(:tumbling, sun, rays, (from, color) => sums[ring_of(from, sun)] += color)

  rings = List.filled_by(ring_count, ring => {
    levels(sums[ring] / caught, pi * F64(2 * ring + 1) * thickness * thickness)
  })

  smoothed(List.filled_by(layer.width * layer.height, pixel => {
    rings[ring_of(dome.unproject(layer.point_of(pixel)), sun)]
  }))
}

fn ring_of(toward: Vector, sun: Vector) -> Int {
  ((toward - sun).length() / 2.0 * F64(ring_count)).to_int_clamped(0, ring_count - 1)
}

// The first blur stands for the width of the sun, which is two or three pixels. Few rays reach the
// faint parts of the sky, so those are taken from a softer picture, which has less grain.
fn smoothed(colors: [Color]) -> Layer {
  sharp = layer.blurred(layer.blurred(colors, 1), 1)
  soft = layer.blurred(layer.blurred(sharp, 2), 3)
  layer.paint(pixel => {
    strength = soft[pixel].x + soft[pixel].y + soft[pixel].z
    soft[pixel].mix(sharp[pixel], strength / (strength + 3.0 * even_level))
  })
}

// How bright some sky looks, given the part of the light that comes from it.
fn levels(part: Color, steradians: F64) -> Color { part * (even_level * 4.0 * pi / steradians) }

// Sends each ray through a crystal of its own. For all the light that comes out, `see` is given
// the place in the sky that it seems to come from. Returns how much light the crystals caught.
fn scatter(kind: Kind, sun: Vector, rays: Int, see: fn(Vector, Color)) -> F64 {
  prism = prism_of(kind)
  var rng = random.new(Int(kind)), caught = 0.0
  for _ in 0..rays {
    pose = Pose.random(kind, edit rng)
    band = optics.band_at(rng.float())
    ray = pose.inward(-sun)
    shadow = prism.shadow(ray)
    caught += shadow
    prism.trace(ray, band.index, edit rng, (leaving, energy) => {
      // Light that goes straight through is lost in the sun's own disc.
      if leaving.dot(ray) < 0.99999 { see(-pose.outward(leaving), band.color * (shadow * energy)) }
    })
  }

  caught
}

// The way that a crystal is turned, as the directions of its own three axes in the sky.
data Pose { x: Vector, y: Vector, z: Vector }

fn Pose.random(kind: Kind, edit rng: Rng) -> Pose {
  z = main_axis(kind, edit rng).normalize_or_zero()

  // Every kind is free to roll about its main axis.
  x = z.cross(any_way(edit rng)).normalize_or_zero()
  Pose { x, y: z.cross(x), z }
}

// A plate falls like a leaf, with its axis upright, and a column like a log, with its axis level.
fn main_axis(kind: Kind, edit rng: Rng) -> Vector {
  match kind {
    :plates => vec3(wobble * rng.normal(), wobble * rng.normal(), 1.0)
    :columns => {
      heading = tau * rng.float()
      vec3(heading.cos(), heading.sin(), wobble * rng.normal())
    }
    :tumbling => any_way(edit rng)
  }
}

// A point of the unit ball, which is as likely to lie in one direction as in another.
fn any_way(edit rng: Rng) -> Vector {
  loop {
    point = vec3(rng.float() - 0.5, rng.float() - 0.5, rng.float() - 0.5) * 2.0
    if point.length_squared() <= 1.0 { return point }
  }
}

fn Pose.inward(self, way: Vector) -> Vector { vec3(way.dot(@x), way.dot(@y), way.dot(@z)) }
fn Pose.outward(self, way: Vector) -> Vector { @x * way.x + @y * way.y + @z * way.z }
