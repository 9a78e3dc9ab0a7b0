import ../cloud { Kind }
import ../note { Way }

test "a kind has one note each way, and the newer replaces the older, even if it's looser" {
  var game = Game(secret)
  for note in [more_plates(5), few_plates, more_plates(2)] { game.add_note(note) }
  game.mix(Cloud.cut_at(9, 9))
  expect game.notes == [few_plates, more_plates(2)] and game.notes_against(game.test_cloud) == 1

  // A tab that's behind may ask to remove a note that's been replaced.
  game.remove_note(more_plates(5))
  game.remove_note(few_plates)
  expect game.notes == [more_plates(2)]

  game.unveil(copy game)
  game.add_note(few_plates)
  game.remove_note(more_plates(2))
  expect game.notes == [more_plates(2)] and game.followed_by(Game(secret)).notes == []
}

// The model keeps a lower and an upper bound for each kind, and knows nothing of a list of notes.
test "the leading mixtures are those within the latest bounds, if any is" (
  hidden_cuts: (u8, u8),
  presses: List<(Kind, Way, u8, Bool)>,
) {
  var game = Game(Cloud.cut_at(hidden_cuts.0 % 11, hidden_cuts.1 % 11))
  game.photograph(20, at(24), plates_only)
  metered = copy game.candidates()
  var above = [-1, -1, -1], below = [11, 11, 11]
  for (kind, way, shares, is_removed) in presses {
    test_cloud = Cloud.cut_at(shares % 11, shares / 11 % 11)
    note = Note.comparing(kind, way, test_cloud) else continue
    game.add_note(note)
    if is_removed { game.remove_note(note) }
    match way {
      :more => above[Int(kind)] = if is_removed { -1 } else { test_cloud.shares(kind) }
      :fewer => below[Int(kind)] = if is_removed { 11 } else { test_cloud.shares(kind) }
    }

    within = metered.filter(mixture => {
      above[0] < mixture.plates < below[0]
        and above[1] < mixture.columns < below[1]
        and above[2] < mixture.tumbling < below[2]
    })

    expect game.candidates() == metered and game.noted_candidates() == within
    expect game.leading() == if within.is_empty() { metered } else { within }
  }
}
