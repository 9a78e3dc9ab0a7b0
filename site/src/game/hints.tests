test "a hint is counted once, and lasts until the next photograph" {
  var game = Game(secret)
  game.ask_for_hint()
  game.ask_for_hint()
  expect game.is_hinting() and game.hints.size == 1
  game.photograph(20, at(24), plates_only)
  expect not game.is_hinting()
}
