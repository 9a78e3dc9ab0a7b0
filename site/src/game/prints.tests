import ../sky

test "at every exposure, the two prints are the same only when the clouds are" {
  traced = sky.trace(20, 20_000)
  var game = Game(secret)
  negative = Negative(traced, at(24))
  expect game.prints(negative) is none
  game.photograph(20, at(24), traced.glow(at(24)))
  game.photograph(25, at(26), traced.glow(at(26)))
  expect game.prints(Negative(traced, at(26))) is none

  for mixture in cloud.all_clouds() {
    game.mix(mixture)
    for stops in -2..=2 {
      prints = game.prints(negative, stops: stops) else panic("the photograph was taken")
      expect (prints.test == prints.hidden) == (mixture == secret)
    }
  }
}

// A wide print's pixels that are within a photograph's radius of its middle, and then the rest.
fn parted(pixels: Pixels, width: Int = 256) -> (Pixels, Pixels) {
  var inside = Pixels(), outside = Pixels()
  middle = F64(width - 1) / 2.0
  for at, level in pixels {
    is_inside = (F64(at / 4 % width) - middle).hypot(F64(at / 4 / width) - middle) < 64.0
    if is_inside { inside.push(level) } else { outside.push(level) }
  }

  (inside, outside)
}

test "a wide print has the photograph inside its ring, and the hidden sky outside only once it's unveiled" {
  traced = sky.trace(20, 20_000)
  var game = Game(secret)
  negative = WideNegative(traced, at(24))
  expect game.wide_prints(negative) is none
  game.photograph(20, at(24), traced.glow(at(24)))

  for outer_cloud in [game.test_cloud, secret] {
    for stops in -2..=2 {
      prints = game.prints(Negative(traced, at(24)), stops: stops) else panic("it was taken")
      wide = game.wide_prints(negative, stops: stops) else panic("it was taken")
      sky_of_test = parted(negative.around.develop(game.test_cloud, stops: stops)).1
      sky_of_outer = parted(negative.around.develop(outer_cloud, stops: stops)).1
      expect parted(wide.test) == (parted(prints.test, width: 128).0, sky_of_test)
      expect parted(wide.hidden) == (parted(prints.hidden, width: 128).0, sky_of_outer)
      expect (sky_of_outer == sky_of_test) == not game.is_unveiled
    }

    game.unveil(copy game)
  }
}
