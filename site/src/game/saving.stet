// How a game is saved, and how the first version's saves are read.
part of game

pub Game is Json {
  is_saved = true
  version = 2

  // The moves are played again, so a photograph that repeated another gives its exposure back.
  fn upgrade(take old: GameV1) -> Game {
    var game = Game(old.hidden)
    for taken, photo in old.photos {
      if old.hints.has(taken) { game.ask_for_hint() }
      game.photograph(photo.sun, photo.patch, photo.glow)
    }

    if old.hints.has(old.photos.size) { game.ask_for_hint() }
    Game { ..game, test_cloud: old.test_cloud, is_unveiled: old.is_unveiled }
  }
}

// A game that was saved while the patch overhead could still be taken once from each bearing.
data GameV1 {
  hidden: Cloud,
  test_cloud: Cloud,
  photos: List<Photo> = [],
  is_unveiled: Bool = false,
  hints: List<Int> = [],
}

pub GameV1 is Json
