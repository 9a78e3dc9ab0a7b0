import ./film { Light }

const dark = Glow { plates: 0, columns: 0, tumbling: 0 }

// A sky that's dark apart from three patches.
fn three_patches() -> Sky {
  var glows = List.filled(patch_count, dark)
  glows[Patch { bearing: 0, height: 40 }.number()] = Glow { ..dark, columns: 300 }
  glows[Patch { bearing: 24, height: 20 }.number()] = Glow { ..dark, plates: 100 }
  glows[Patch { bearing: 90, height: 60 }.number()] = Glow {
    plates: 3000,
    columns: 3000,
    tumbling: 3000,
  }

  Sky { sun: 20, light: Light { clear: [], plates: [], columns: [], tumbling: [] }, glows }
}

test "a hint goes by how much these candidates differ, and not by how bright a patch is" {
  (tumbling, plates, columns) = (Cloud.cut_at(0, 0), Cloud.cut_at(10, 10), Cloud.cut_at(0, 10))
  expect best_patch([tumbling, plates], three_patches()) == Patch { bearing: 24, height: 20 }
  expect best_patch([tumbling, plates, columns], three_patches())
    == Patch { bearing: 0, height: 40 }
}

test "there's no hint when no patch would help" {
  expect best_patch([], three_patches()) is none
  expect best_patch([Cloud.cut_at(2, 5)], three_patches()) is none
  expect best_patch([Cloud.cut_at(0, 0), Cloud.cut_at(1, 1)], three_patches()) is none
}

// Plays every game in which the hidden cloud is one of `clouds`, and returns the most photographs
// that any of them still needs. Before each hint, the sun may stay at the first of `skies` or climb
// to any other. `known` has the answers so far, by the clouds and the number of skies.
fn longest_game(
  clouds: List<Cloud>,
  skies: [Sky],
  edit known: Map<(List<Cloud>, Int), Int>,
) -> Int {
  if clouds.size <= 1 or skies.is_empty() { return 0 }
  if known.get((clouds, skies.size)) is some(answer) { return answer }

  var longest = longest_game(clouds, skies[1..], edit known)
  glow = skies[0].glow(best_patch(clouds, skies[0]) else panic("these clouds can't be told apart"))
  for bars in 0..=meter.bar_count {
    left = clouds.filter(cloud => glow.reading(cloud) == bars)
    longest = max(longest, 1 + longest_game(left, skies, edit known))
  }

  known[(clouds, skies.size)] = longest
  longest
}

test "however the sun climbs, following the hints settles every cloud in six exposures" {
  set_time_limit(5m)
  skies = patch.sun_heights().map(sun => sky.trace(sun, sky.usual_rays))
  var known = Map<(List<Cloud>, Int), Int>()
  expect longest_game(cloud.all_clouds(), skies, edit known) <= 6
}

test "each hint that's followed rules out a candidate, and the hidden cloud is the last one left" {
  hidden = each(Cloud.cut_at(0, 0), Cloud.cut_at(6, 7), Cloud.cut_at(1, 9))
  traced = sky.trace(20, 100_000)
  var game = Game(hidden)
  while best_patch(game.candidates(), traced) is some(patch) {
    before = game.candidates().size
    game.photograph(20, patch, traced.glow(patch))
    expect game.candidates().size < before
  }

  expect game.candidates() == [hidden]
}
