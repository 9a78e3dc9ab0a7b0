import vectors { vec3 }
import ./dome

test "the meter gains a bar each time the light doubles" {
  glow = Glow { plates: 125, columns: 0, tumbling: 0 }
  readings = List.filled_by(11, plates => glow.reading(Cloud.cut_at(plates, 10)))
  expect readings == [0, 0, 1, 1, 2, 2, 2, 2, 3, 3, 3]
}

// 2 × 100 + 5 × 1000 + 3 × 10,000 is 35,200, and with the shares the other way round it's 25,300.
test "each kind counts by its own shares" {
  glow = Glow { plates: 100, columns: 1000, tumbling: 10_000 }
  expect glow.reading(Cloud.cut_at(2, 7)) == 8
  expect glow.reading(Cloud.cut_at(3, 8)) == 7
}

test "the meter sees all of the patch, and neither the sky around it nor the backdrop" {
  patch = Patch { bearing: each(-40, 40), height: 30 }
  middle = dome.direction(40.0, 30.0)
  angle_to = List.filled_by(layer.width * layer.height, pixel => {
    dome.unproject(layer.point_of(pixel)).dot(middle).acos().to_degrees()
  })

  light = Light {
    clear: layer.paint(_ => vec3(999.0, 999.0, 999.0)),
    plates: layer.paint(at => vec3(if angle_to[at] > 10.3 { 1000.0 } else { 0.0 }, 0.0, 0.0)),
    columns: layer.paint(_ => vec3(10.0, 20.0, 40.0)),
    tumbling: layer.paint(at => vec3(0.0, 0.0, if angle_to[at] > 5.0 { 1000.0 } else { 0.0 })),
  }

  glow = Glow.of(light, patch)
  expect glow.plates == 0 and glow.columns == 70 and 735 < glow.tumbling < 765
}

test "each of the eight bars fills at exactly twice the light of the one before" {
  one_plate = Cloud.cut_at(1, 1)
  for below, light in [250, 500, 1000, 2000, 4000, 8000, 16_000, 32_000] {
    expect Glow { plates: u32(light - 1), columns: 0, tumbling: 0 }.reading(one_plate) == below
    expect Glow { plates: u32(light), columns: 0, tumbling: 0 }.reading(one_plate) == below + 1
  }

  most = u32.max_value()
  expect Glow { plates: most, columns: most, tumbling: most }.reading(one_plate) == 8
}
