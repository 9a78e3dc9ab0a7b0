// The names of the best known halos, and where the textbooks put them. This only places labels. It
// has no part in drawing the sky.
import ./cloud { Cloud, Kind }
import ./dome
import ./optics { Vector }
import ./patch { SunHeight }

// The refractive index of ice for green light.
const index = 1.311

// A ray that's bent least by a right-angled wedge meets one face at this angle, and the other at
// what's left of 90 degrees.
const wedge_angle = 67.97

// Each halo has the kind that makes it, and the lowest and highest suns at which it's worth naming.
pub table Halo     | title: Str             | kind: Kind | lowest: Int | highest: Int {
  small_ring       | "22° halo"             | :tumbling  | 5           | 40
  large_ring       | "46° halo"             | :tumbling  | 5           | 65
  sundog           | "sundog"               | :plates    | 5           | 55
  far_sundog       | "120° parhelion"       | :plates    | 5           | 45
  parhelic_circle  | "parhelic circle"      | :plates    | 5           | 65
  circumzenithal   | "circumzenithal arc"   | :plates    | 5           | 30
  circumhorizontal | "circumhorizontal arc" | :plates    | 60          | 65
  upper_tangent    | "upper tangent arc"    | :columns   | 5           | 30
  circumscribed    | "circumscribed halo"   | :columns   | 35          | 65
  supralateral     | "supralateral arc"     | :columns   | 5           | 15
  infralateral     | "infralateral arc"     | :columns   | 10          | 60
}

pub fn named_at(sun: SunHeight) -> List<Halo> {
  Halo.all.filter(halo => halo.lowest <= sun <= halo.highest)
}

pub type Half = left | right

// The one half of the dome that has this halo, if it shows two clouds side by side and just one of
// them makes it.
pub fn Halo.only_half(self, clouds: [Cloud]) -> Half? {
  claim (result == some(:left))
    == (clouds.size == 2 and clouds[0].shares(@kind) > 0 and clouds[1].shares(@kind) == 0)
  claim (result == some(:right))
    == (clouds.size == 2 and clouds[0].shares(@kind) == 0 and clouds[1].shares(@kind) > 0)

  [left, right] = clouds else return none
  match (left.shares(@kind) > 0, right.shares(@kind) > 0) {
    (true, false) => :left
    (false, true) => :right
    else => none
  }
}

// One direction in which the halo is bright, for a sun at which it's named.
pub fn Halo.place(self, sun: SunHeight) -> Vector {
  height = F64(sun)
  (sin, cos) = (height.to_radians().sin(), height.to_radians().cos())
  match self {
    :small_ring => on_ring(height, 22.5, clock: 10.2)
    :large_ring => on_ring(height, 47.0, clock: 1.3)
    :sundog => dome.direction(-sundog_bearing(sin, cos), height)
    :far_sundog => dome.direction(-120.0, height)
    :parhelic_circle => dome.direction(if sun > 30 { 160.0 } else { 100.0 }, height)
    :circumzenithal => dome.direction(0.0, (index * index - cos * cos).sqrt().asin().to_degrees())
    :circumhorizontal => dome.direction(0.0, (index * index - sin * sin).sqrt().acos().to_degrees())
    :upper_tangent => dome.direction(0.0, height + 22.5)
    :circumscribed => dome.direction(0.0, height - 22.5)
    :supralateral => through_end_face(height, 90.0 - wedge_angle)
    :infralateral => through_end_face(height, wedge_angle)
  }
}

// A point that's `degrees` from the sun, toward an hour of the clock.
fn on_ring(height: F64, degrees: F64, clock: F64) -> Vector {
  turn = (clock * 30.0).to_radians()
  outward = dome.direction(0.0, height + 90.0) * turn.cos() + dome.direction(90.0, 0.0) * turn.sin()
  rotated(dome.direction(0.0, height), outward, degrees)
}

fn rotated(from: Vector, toward: Vector, degrees: F64) -> Vector {
  from * degrees.to_radians().cos() + toward * degrees.to_radians().sin()
}

// By Bravais's law, a slanting ray is bent as a level one would be by denser ice.
fn sundog_bearing(sin: F64, cos: F64) -> F64 {
  2.0 * ((index * index - sin * sin).sqrt() / cos / 2.0).asin().to_degrees() - 59.5
}

// Where an arc touches the large ring, when it's made by a column whose axis is `angle` from the
// sun.
fn through_end_face(height: F64, angle: F64) -> Vector {
  bearing = (angle.to_radians().cos() / height.to_radians().cos()).acos().to_degrees()
  (sun, axis) = (dome.direction(0.0, height), dome.direction(-bearing, 0.0))
  place = rotated(axis, (sun - axis * sun.dot(axis)).normalize_or_zero(), 90.0 - angle)
  Vector { ..place, x: -place.x.abs() }
}
