test "a photograph has the hidden cloud's reading, and not the test cloud's" {
  var game = Game(secret)
  game.photograph(20, at(24), plates_only)
  expect game.photos.map(photo => photo.reading) == [3]
  expect game.photos[0].fits(secret) and not game.photos[0].fits(game.test_cloud)
}

test "there are six exposures" {
  var game = Game(secret)
  for shot in 0..7 { game.photograph(20, at(2 * shot), plates_only) }
  expect game.photos.map(photo => photo.patch.bearing) == [0, 2, 4, 6, 8, 10]
  expect game.exposures_left() == 0 and game.refusal(65, at(90)) == :no_film
}

test "the sun may stay or climb, and a patch can be taken again only once it has climbed" {
  var game = Game(secret)
  game.photograph(30, at(0), plates_only)
  expect game.refusal(25, at(10)) == :sun_has_passed
  expect game.refusal(30, at(0)) == :already_taken
  expect game.refusal(30, at(10)) is none and game.refusal(35, at(0)) is none
}

test "the patch overhead is one piece of sky, whichever way the camera faces" {
  var game = Game(secret)
  game.photograph(20, Patch { bearing: 0, height: 90 }, plates_only)
  expect game.refusal(20, Patch { bearing: 40, height: 90 }) == :already_taken
  expect game.refusal(20, Patch { bearing: 40, height: 88 }) is none
  expect game.refusal(25, Patch { bearing: 40, height: 90 }) is none
}
