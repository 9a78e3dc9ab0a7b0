test "unveiling gives the answer, and ends the game" {
  var game = Game(secret)
  game.mix(Cloud.cut_at(5, 7))
  expect game.answer() is none

  game.unveil(copy game)
  game.mix(secret)
  expect game.answer() == secret and game.test_cloud == Cloud.cut_at(5, 7)
  expect game.refusal(20, at(0)) == :unveiled
}
