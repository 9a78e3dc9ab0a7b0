// Developing a photograph for both clouds, with or without the sky around it.
part of game

// One patch of sky, as each of the two clouds shows it.
pub data Prints { hidden: Pixels, test: Pixels }

// Develops a negative for both clouds, unless that photograph hasn't been taken.
pub fn Game.prints(self, negative: Negative, stops: Stops = 0) -> Prints? {
  spec is_taken = any photo in @photos {
    photo.sun == negative.sun and photo.patch == negative.patch
  }

  claim (result is not none) == is_taken
  claim if result is some(prints) {
    prints.hidden == negative.light.develop(@hidden, stops: stops)
      and prints.test == negative.light.develop(@test_cloud, stops: stops)
  }

  // The right answer never looks wrong.
  claim if result is some(prints) and @test_cloud == @hidden { prints.test == prints.hidden }

  if not @photos.any(photo => photo.sun == negative.sun and photo.patch == negative.patch) {
    return none
  }

  Prints {
    hidden: negative.light.develop(@hidden, stops: stops),
    test: negative.light.develop(@test_cloud, stops: stops),
  }
}

// The same two prints, each with the sky around it. The hidden cloud wasn't photographed there, so
// until it's unveiled, both have the test cloud's sky around them, as on the dome.
pub fn Game.wide_prints(self, negative: WideNegative, stops: Stops = 0) -> Prints? {
  spec narrow = @prints(negative.photograph, stops: stops)
  spec outer_cloud = if @is_unveiled { @hidden } else { @test_cloud }
  claim (result is none) == (narrow is none)
  claim if result is some(wide) and narrow is some(prints) {
    lens.is_inset(wide.hidden, prints.hidden, negative.around.develop(outer_cloud, stops: stops))
      and lens.is_inset(wide.test, prints.test, negative.around.develop(@test_cloud, stops: stops))
  }

  // The right answer never looks wrong.
  claim if result is some(wide) and @test_cloud == @hidden { wide.test == wide.hidden }

  prints = try @prints(negative.photograph, stops: stops)
  test_sky = negative.around.develop(@test_cloud, stops: stops)
  hidden = if @is_unveiled {
    lens.inset(prints.hidden, negative.around.develop(@hidden, stops: stops))
  } else {
    lens.inset(prints.hidden, test_sky)
  }

  Prints { hidden, test: lens.inset(prints.test, test_sky) }
}
