import vectors { vec2 }

fn at(bearing: Int, height: Int) -> Patch { Patch { bearing, height } }

expect Patch.near(dome.project(dome.direction(-22.7, 41.2))) == at(-22, 42)

test "pointing at the ground, or straight back, still gives a patch" {
  expect Patch.near(vec2(0.0, 1.4)) == at(0, 10)
  expect Patch.near(vec2(each(-0.0001, 0.0001), -1.0)) == at(180, 10)
}

expect at(180, 20).turned(1, 1) == at(-178, 22)
expect at(-178, 10).turned(-1, -1) == at(180, 10)
expect at(0, 90).turned(0, 1) == at(0, 90)

test "up in a photograph is toward the top of the sky" {
  expect (at(0, 20).upward() - vec2(0.0, -1.0)).length() < 1e-9
  expect (at(180, 20).upward() - vec2(0.0, 1.0)).length() < 1e-9
  expect at(90, 20).upward().x < -0.9
}

expect at(-22, 16).describe() == "22° left, 16° up"
expect at(120, 10).describe() == "120° right, 10° up"
expect at(0, 90).describe() == "toward the sun, 90° up"
expect at(180, 30).describe() == "opposite the sun, 30° up"

expect Patch.numbered(at(-22, 16).number()) == at(22, 16)
expect Patch.numbered(patch_count - 1) == at(180, 90)
