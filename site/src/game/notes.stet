// Keeping the player's notes, and the mixtures that fit them.
part of game

// A note takes the place of the kind's last one that way, even if it says less.
pub fn Game.add_note(edit self, note: Note) {
  spec others = (old @notes).filter(other => other.kind != note.kind or other.way != note.way)
  claim @notes == if old @is_unveiled { old @notes } else { others + [note] }
  claim identical(self, Game { ..old self, notes: @notes })

  if @is_unveiled { return }
  @notes.retain(other => other.kind != note.kind or other.way != note.way)
  @notes.push(note)
}

pub fn Game.remove_note(edit self, note: Note) {
  claim @notes == (old @notes).filter(other => other != note or old @is_unveiled)
  claim identical(self, Game { ..old self, notes: @notes })

  if not @is_unveiled { @notes.retain(other => other != note) }
}

// How many notes a mixture goes against.
pub fn Game.notes_against(self, mixture: Cloud) -> Int {
  claim result == @notes.size - @notes.count(note => note.fits(mixture))
  claim (result == 0) == every note in @notes { note.fits(mixture) }

  @notes.count(note => not note.fits(mixture))
}

// The candidates that fit every note too. There may be none, since a note may be wrong.
pub fn Game.noted_candidates(self) -> List<Cloud> {
  claim every mixture: Cloud {
    result.has(mixture)
      == (@candidates().has(mixture) and every note in @notes { note.fits(mixture) })
  }

  claim every mixture: Cloud { result.count(other => other == mixture) <= 1 }

  @candidates().filter(mixture => @notes_against(mixture) == 0)
}

// Writing or removing a note changes no reading, and no mixture's fit with the meter.
pub proof fn notes_leave_the_meter_alone(game: Game, note: Note) {
  claim noted(game, note).photos == game.photos and unnoted(game, note).photos == game.photos
  claim noted(game, note).candidates() == game.candidates()
  claim unnoted(game, note).candidates() == game.candidates()
}

spec fn noted(game: Game, note: Note) -> Game {
  var after = game
  after.add_note(note)
  after
}

spec fn unnoted(game: Game, note: Note) -> Game {
  var after = game
  after.remove_note(note)
  after
}
