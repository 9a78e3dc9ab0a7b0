import vectors { vec2 }

fn at(bearing: Int, height: Int) -> Patch { Patch { bearing, height } }

expect Patch.near(dome.project(dome.direction(-22.7, 41.2))) == at(-22, 42)

test "pointing at the ground, or straight back, still gives a patch" {
  expect Patch.near(vec2(0.0, 1.4)) == at(0, 10)
  expect Patch.near(vec2(each(-0.0001, 0.0001), -1.0)) == at(180, 10)
}

expect at(180, 20).turned(1, 1) == at(-178, 22)
expect at(-178, 10).turned(-1, -1) == at(180, 10)
expect at(0, 90).turned(0, 1) == at(0, 90)

test "up in a photograph is toward the top of the sky" {
  expect (at(0, 20).upward() - vec2(0.0, -1.0)).length() < 1e-9
  expect (at(180, 20).upward() - vec2(0.0, 1.0)).length() < 1e-9
  expect at(90, 20).upward().x < -0.9
}

expect [24, -178, 0, 180].map(bearing => at(bearing, 20).mirror_image())
  == [at(-24, 20), at(178, 20), at(0, 20), at(180, 20)]

expect at(-22, 16).describe() == "22° left, 16° up"
expect at(120, 10).describe() == "120° right, 10° up"
expect at(0, 90).describe() == "toward the sun, 90° up"
expect at(180, 30).describe() == "opposite the sun, 30° up"

expect Patch.numbered(at(-22, 16).number()) == at(22, 16)
expect Patch.numbered(patch_count - 2) == at(180, 88)
expect Patch.numbered(at(-40, 90).number()) == at(0, 90)

// Claims can't follow a sine, so this ties their "same piece of sky" to where the camera points.
test "two aims are the same piece of sky just when they point the same way" {
  set_time_limit(2m)
  aims = List.filled_by(180 * 41, index => at(index % 180 * 2 - 178, index / 180 * 2 + 10))
  middles = aims.map(aim => aim.middle())
  for later, aim in aims {
    for earlier in 0..=later {
      is_one_way = (middles[earlier] - middles[later]).length_squared() < 1e-12
      if aim.is_same_sky(aims[earlier]) != is_one_way { panic("{earlier} and {later} disagree") }
    }
  }

  expect at(0, 90).is_same_sky(at(40, 90)) and not at(0, 88).is_same_sky(at(2, 88))
}

expect sun_heights() == [5, 10, 15, 20, 25, 30, 35, 40, 45, 50, 55, 60, 65]
