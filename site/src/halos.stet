// Decides which of the best known halos are named, and where each name goes. The textbooks say
// where the halos are, but only for this: it has no part in drawing the sky.
import vectors { vec2 }
import ./cloud { Cloud, Kind }
import ./dome { Point }
import ./optics { Vector }
import ./patch { SunHeight }

// The refractive index of ice for green light.
const index = 1.311

// A ray that's bent least by a right-angled wedge meets one face at this angle, and the other at
// what's left of 90 degrees.
const wedge_angle = 67.97

// Each halo has the kind that makes it, and the lowest and highest suns at which it's worth naming.
pub table Halo     | title: Str             | kind: Kind | lowest: Int | highest: Int {
  small_ring       | "22° halo"             | :tumbling  | 5           | 40
  large_ring       | "46° halo"             | :tumbling  | 5           | 65
  sundog           | "sundog"               | :plates    | 5           | 55
  far_sundog       | "120° parhelion"       | :plates    | 5           | 45
  parhelic_circle  | "parhelic circle"      | :plates    | 5           | 65
  circumzenithal   | "circumzenithal arc"   | :plates    | 5           | 30
  circumhorizontal | "circumhorizontal arc" | :plates    | 60          | 65
  upper_tangent    | "upper tangent arc"    | :columns   | 5           | 30
  circumscribed    | "circumscribed halo"   | :columns   | 35          | 65
  supralateral     | "supralateral arc"     | :columns   | 5           | 15
  infralateral     | "infralateral arc"     | :columns   | 10          | 60
}

// The cloud whose sky is on each half of the dome. They differ only in "Half and half".
pub data Halves { left: Cloud, right: Cloud }

// A name's line runs `from` a bright place on its halo `to` its words.
pub data Name { key halo: Halo, from: Point, to: Point, words_at: Point }

// A halo is named only if a cloud that's showing has the crystals for it.
pub fn names(sun: SunHeight, halves: Halves) -> List<Name> {
  made = named_at(sun).filter(halo => halo.is_made_by(halves.left) or halo.is_made_by(halves.right))
  made.map(halo => halo.placed_name(sun, halo.only_half(halves)))
}

fn named_at(sun: SunHeight) -> List<Halo> {
  Halo.all.filter(halo => halo.lowest <= sun <= halo.highest)
}

fn Halo.is_made_by(self, cloud: Cloud) -> Bool { cloud.shares(@kind) > 0 }

type Half = left | right

// The one half of the dome that has this halo, if just one of the two clouds makes it.
fn Halo.only_half(self, halves: Halves) -> Half? {
  claim (result == some(:left))
    == (halves.left.shares(@kind) > 0 and halves.right.shares(@kind) == 0)
  claim (result == some(:right))
    == (halves.left.shares(@kind) == 0 and halves.right.shares(@kind) > 0)

  match (@is_made_by(halves.left), @is_made_by(halves.right)) {
    (true, false) => :left
    (false, true) => :right
    else => none
  }
}

// A name that has to keep to the other half goes to its halo's mirror image.
fn Halo.placed_name(self, sun: SunHeight, half: Half?) -> Name {
  usual = dome.project(@place(sun))
  is_mirrored = (half == some(:left) and usual.x > 0.0) or (half == some(:right) and usual.x < 0.0)
  offset = if half is none { @offset(sun) } else { @offset_in_half(sun, is_mirrored) }
  mirror = vec2(if is_mirrored { -1.0 } else { 1.0 }, 1.0)
  (from, to) = (usual * mirror, (usual + offset) * mirror)
  Name { halo: self, from, to, words_at: to + vec2(0.0, 0.025 * offset.y.sign()) }
}

// Each name goes toward dark sky, and away from the others.
fn Halo.offset(self, sun: SunHeight) -> Point {
  match self {
    :small_ring => vec2(-0.1, -0.03)
    :large_ring => vec2(0.04, -0.07)
    :sundog => vec2(-0.09, 0.05)
    :far_sundog => vec2(-0.05, -0.07)
    :parhelic_circle => if is_circle_named_behind(sun) {
      vec2(0.08, -0.07)
    } else {
      vec2(-0.17, 0.02)
    }
    :circumzenithal => vec2(0.0, -0.11)
    :upper_tangent | :circumhorizontal => vec2(0.0, 0.06)
    :circumscribed => vec2(0.0, 0.1)
    :supralateral => vec2(0.04, -0.09)
    :infralateral => vec2(-0.02, 0.08)
  }
}

// A name that keeps to one half has less room, above all on a phone, where words are larger.
fn Halo.offset_in_half(self, sun: SunHeight, is_mirrored: Bool) -> Point {
  match self {
    // These two are usually on opposite sides, so one that's mirrored would cover the other.
    :large_ring | :supralateral if is_mirrored and sun <= 15 => vec2(0.0, 0.07)
    // On the right, it would cover the chart's "30°".
    :far_sundog if is_mirrored and 25 <= sun <= 40 => vec2(-0.1, 0.05)
    // It would touch "circumzenithal arc".
    :parhelic_circle if sun == 30 => vec2(-0.17, 0.005)
    // A high sun's circle is small, so its words would reach the seam.
    :parhelic_circle if sun >= 60 => vec2(0.11, -0.07)
    else => @offset(sun)
  }
}

// The parhelic circle goes all round the sky. It's named to the side of a low sun, and nearly
// opposite a high one, and its offset has to go with that.
fn is_circle_named_behind(sun: SunHeight) -> Bool { sun > 30 }

// One direction in which the halo is bright, for a sun at which it's named.
fn Halo.place(self, sun: SunHeight) -> Vector {
  height = F64(sun)
  (sin, cos) = (height.to_radians().sin(), height.to_radians().cos())
  match self {
    :small_ring => on_ring(height, 22.5, clock: 10.2)
    :large_ring => on_ring(height, 47.0, clock: 1.3)
    :sundog => dome.direction(-sundog_bearing(sin, cos), height)
    :far_sundog => dome.direction(-120.0, height)
    :parhelic_circle => {
      dome.direction(if is_circle_named_behind(sun) { 160.0 } else { 100.0 }, height)
    }
    :circumzenithal => dome.direction(0.0, (index * index - cos * cos).sqrt().asin().to_degrees())
    :circumhorizontal => dome.direction(0.0, (index * index - sin * sin).sqrt().acos().to_degrees())
    :upper_tangent => dome.direction(0.0, height + 22.5)
    :circumscribed => dome.direction(0.0, height - 22.5)
    :supralateral => through_end_face(height, 90.0 - wedge_angle)
    :infralateral => through_end_face(height, wedge_angle)
  }
}

// A point that's `degrees` from the sun, toward an hour of the clock.
fn on_ring(height: F64, degrees: F64, clock: F64) -> Vector {
  turn = (clock * 30.0).to_radians()
  outward = dome.direction(0.0, height + 90.0) * turn.cos() + dome.direction(90.0, 0.0) * turn.sin()
  rotated(dome.direction(0.0, height), outward, degrees)
}

fn rotated(from: Vector, toward: Vector, degrees: F64) -> Vector {
  from * degrees.to_radians().cos() + toward * degrees.to_radians().sin()
}

// By Bravais's law, a slanting ray is bent as a level one would be by denser ice.
fn sundog_bearing(sin: F64, cos: F64) -> F64 {
  2.0 * ((index * index - sin * sin).sqrt() / cos / 2.0).asin().to_degrees() - 59.5
}

// Where an arc touches the large ring, when it's made by a column whose axis is `angle` from the
// sun.
fn through_end_face(height: F64, angle: F64) -> Vector {
  bearing = (angle.to_radians().cos() / height.to_radians().cos()).acos().to_degrees()
  (sun, axis) = (dome.direction(0.0, height), dome.direction(-bearing, 0.0))
  place = rotated(axis, (sun - axis * sun.dot(axis)).normalize_or_zero(), 90.0 - angle)
  Vector { ..place, x: -place.x.abs() }
}
