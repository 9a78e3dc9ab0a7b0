// Where the camera can point, and when.
import json { Json }
import ./dome { Circle, Point }
import ./optics { Vector }

// The heights that the sun stops at, in degrees.
pub const lowest_sun = 5
pub const highest_sun = 65
pub const sun_step = 5

pub type SunHeight = Int where lowest_sun <= it <= highest_sun and it % sun_step == 0

pub fn sun_heights() -> List<SunHeight> {
  // A height that was left out would never be traced.
  claim every sun: SunHeight { result.has(sun) }

  var heights = List<SunHeight>()
  for height in lowest_sun..=highest_sun by sun_step { heights.push(height) }
  heights
}

// A patch takes in this many degrees on every side of its middle.
pub const patch_radius = 10

// The camera turns in steps of this many degrees.
pub const aim_step = 2

// The bearing is to the right of the sun. A patch is always wholly above the horizon.
pub data Patch { bearing: Int, height: Int }
  where -180 < bearing <= 180
    and patch_radius <= height <= 90
    and bearing % aim_step == 0
    and height % aim_step == 0

pub Patch is Json

// Whether two aims take in the same piece of sky. Straight up, the bearing only turns the camera.
pub fn Patch.is_same_sky(self, other: Patch) -> Bool {
  claim result == (self == other or (@height == 90 and other.height == 90))

  @height == other.height and (@bearing == other.bearing or @is_overhead())
}

fn Patch.is_overhead(self) -> Bool { @height == 90 }

// The same aim on the other side of the sun. Toward the sun or opposite it, that's this one.
pub fn Patch.mirror_image(self) -> Patch {
  Patch { ..self, bearing: if @bearing == 180 { 180 } else { -@bearing } }
}

// The patch whose middle is closest to a point of the dome.
pub fn Patch.near(point: Point) -> Patch {
  toward = dome.unproject(point)
  Patch.in_steps(steps_in(dome.bearing_of(toward)), steps_in(dome.height_of(toward)))
}

// Turns the camera by some steps. It goes all the way round, and stops at its top and its bottom.
pub fn Patch.turned(self, right: Int, up: Int) -> Patch {
  Patch.in_steps(@bearing / aim_step + right, @height / aim_step + up)
}

fn steps_in(degrees: F64) -> Int { (degrees / F64(aim_step)).round().to_int_clamped(-360, 360) }

fn Patch.in_steps(right: Int, up: Int) -> Patch {
  Patch {
    bearing: 180 - (180 - right * aim_step).floor_mod(360),
    height: (up * aim_step).clamp(patch_radius, 90),
  }
}

pub fn Patch.middle(self) -> Vector { dome.direction(F64(@bearing), F64(@height)) }
pub fn Patch.circle(self) -> Circle { dome.ring_around(@middle(), F64(patch_radius)) }

// The way that's up in a photograph of the patch, as a unit vector on the dome.
pub fn Patch.upward(self) -> Point {
  top = dome.project(dome.direction(F64(@bearing), F64(@height + patch_radius)))
  (top - @circle().center).normalize_or_zero()
}

pub fn Patch.describe(self) -> Text {
  side = match @bearing {
    0 => "toward the sun"
    180 => "opposite the sun"
    else => "{@bearing.abs()}° {if @bearing < 0 { "left" } else { "right" }}"
  }

  "{side}, {@height}° up"
}

// Halos are the same on both sides of the sun, so the patches on its right stand for them all. The
// one that's overhead belongs to no bearing, and comes last.
const heights_per_bearing = (90 - patch_radius) / aim_step
const overhead_number = (180 / aim_step + 1) * heights_per_bearing
pub const patch_count = overhead_number + 1

pub type PatchNumber = Int where 0 <= it < patch_count

pub fn Patch.number(self) -> PatchNumber {
  if @is_overhead() { return overhead_number }
  @bearing.abs() / aim_step * heights_per_bearing + (@height - patch_radius) / aim_step
}

pub fn Patch.numbered(number: PatchNumber) -> Patch {
  claim result.number() == number

  if number == overhead_number { return Patch { bearing: 0, height: 90 } }
  Patch {
    bearing: number / heights_per_bearing * aim_step,
    height: number % heights_per_bearing * aim_step + patch_radius,
  }
}

// A piece of sky shares its number, and so its meter readings, only with its mirror image.
pub proof fn numbers_name_the_sky(a: Patch, b: Patch) {
  claim (a.number() == b.number())
    == (a.is_same_sky(b) or (a.height == b.height and a.bearing == -b.bearing))
}
