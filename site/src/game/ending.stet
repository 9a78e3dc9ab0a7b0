// Unveiling the sky, and telling the next game from this one.
part of game

// `seen` is the game that the player chose to answer. Another tab may have played on since.
pub fn Game.unveil(edit self, seen: Game) {
  claim @is_unveiled == (old @is_unveiled or old self == seen)
  claim identical(self, Game { ..old self, is_unveiled: @is_unveiled })

  if self == seen { @is_unveiled = true }
}

pub fn Game.answer(self) -> Cloud? {
  claim result == if @is_unveiled { some(@hidden) } else { none }

  if @is_unveiled { @hidden } else { none }
}

// A game gives way to the next only once it's over.
pub fn Game.followed_by(self, next: Game) -> Game {
  claim result
    == if @is_unveiled { Game { ..next, earlier_games: result.earlier_games } } else { self }
  claim if @is_unveiled { result.earlier_games == @earlier_games + 1 }

  if @is_unveiled { Game { ..next, earlier_games: @earlier_games + 1 } } else { self }
}

// Whether this is still the game that was seen, though moves may have been made since. The count
// starts over if the save is lost, but then the photographs go, or the veil comes back.
pub fn Game.goes_on_from(self, seen: Game) -> Bool {
  @earlier_games == seen.earlier_games
    and @photos.starts_with(seen.photos)
    and (@is_unveiled or not seen.is_unveiled)
}

// Takes a game as a tab last saw it, and any moment of the next game. However alike the two look,
// they're never taken for one.
pub proof fn a_new_game_is_noticed(seen: Game, ended: Game, next: Game, now: Game) {
  require ended.goes_on_from(seen) and ended.is_unveiled
  require now.goes_on_from(ended.followed_by(next))

  claim not now.goes_on_from(seen)
}
