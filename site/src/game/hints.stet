// Asking for a hint, and the mixtures that it lights. hint.stet finds its patch.
part of game

pub fn Game.ask_for_hint(edit self) {
  claim identical(self, Game { ..old self, hints: @hints })

  // A hint is given whenever the game is still on, and counted once between photographs.
  spec is_counted = any taken in old @hints { taken == (old @photos).size }
  claim @is_hinting() == not @is_unveiled
  claim @hints == if @is_unveiled or is_counted { old @hints } else { old @hints + [@photos.size] }

  if not @is_unveiled and not @is_hinting() { @hints.push(@photos.size) }
}

// A hint lasts until the next photograph.
pub fn Game.is_hinting(self) -> Bool { not @is_unveiled and @hints.has(@photos.size) }

// The mixtures that a hint lights, and tries to tell apart.
pub fn Game.leading(self) -> List<Cloud> {
  claim result == if @noted_candidates().is_empty() { @candidates() } else { @noted_candidates() }

  // However wrong the notes are, a hint has something to light, and nothing that the meter has
  // ruled out. Only a wrong note can keep it from lighting the right answer.
  claim not result.is_empty()
  claim every mixture in result {
    every photo in @photos { photo.fits(mixture) }
  }

  claim result.has(@hidden) or any note in @notes { not note.fits(@hidden) }

  fitting = @noted_candidates()
  if fitting.is_empty() { @candidates() } else { fitting }
}
