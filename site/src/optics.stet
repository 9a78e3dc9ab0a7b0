// What light does where air meets ice.
import vectors { Vec3, vec3 }

// A point or a direction in space.
pub type Vector = Vec3<F64>

// The strengths of red, green and blue, as x, y and z.
pub type Color = Vec3<F64>

// One narrow band of sunlight: how strongly ice bends it, and how it looks.
pub data Band { index: F64, color: Color }

// Returns the band that's `along` the spectrum, from violet at 0 to red at 1. The colors of all the
// bands average out to white.
pub fn band_at(along: F64) -> Band {
  microns = 0.41 + 0.27 * along

  // This is Cauchy's formula, fitted to ice.
  index = 1.3013 + 0.00285 / (microns * microns)
  Band { index, color: vec3(peak(along, 0.8), peak(along, 0.5), peak(along, 0.2)) }
}

// A triangle of area 1, which says how much a band stirs one of the three colors.
fn peak(along: F64, middle: F64) -> F64 {
  half_width = 0.2
  max(0.0, 1.0 - (along - middle).abs() / half_width) / half_width
}

// A ray that meets a face is split in two. `reflectance` is the part of its energy that's
// reflected, and if that's all of it, there's no refracted ray.
pub data Split { reflected: Vector, refracted: Vector?, reflectance: F64 }

// Splits a ray by Snell's law and Fresnel's equations. `normal` points back toward the ray, and
// `ratio` is the refractive index that the ray is leaving, over the one that it meets.
pub fn split(ray: Vector, normal: Vector, ratio: F64) -> Split {
  cos_in = -ray.dot(normal)
  reflected = ray + normal * (2.0 * cos_in)
  sin_out_squared = ratio * ratio * (1.0 - cos_in * cos_in)
  if sin_out_squared >= 1.0 {
    return Split { reflected, refracted: none, reflectance: 1.0 }
  }

  cos_out = (1.0 - sin_out_squared).sqrt()
  across = (ratio * cos_in - cos_out) / (ratio * cos_in + cos_out)
  along = (ratio * cos_out - cos_in) / (ratio * cos_out + cos_in)
  Split {
    reflected,
    refracted: ray * ratio + normal * (ratio * cos_in - cos_out),
    reflectance: (across * across + along * along) / 2.0,
  }
}
