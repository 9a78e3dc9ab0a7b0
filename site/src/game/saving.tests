import ../saves { Save, Version }

// A save of the secret cloud, whose photographs have the glow `plates_only`.
fn save_of(version: Version, shots: List<(Int, Int, Int)>) -> Save {
  Save { version, hidden: (6, 1, 3), test_cloud: (1, 0, 9), shots, plates_glow: 200, reading: 3 }
}

fn opened(save: Save) -> Game? { json.try_decode<Game>(save.text()) }

test "a game from the first version goes on as it was, less any repeat of the patch overhead" {
  var game = Game(secret)
  game.mix(Cloud.cut_at(1, 1))
  game.ask_for_hint()
  game.photograph(20, Patch { bearing: 0, height: 90 }, plates_only)
  game.photograph(25, Patch { bearing: 40, height: 90 }, plates_only)
  game.ask_for_hint()

  expect opened(Save { ..save_of(:first, [(20, 0, 90), (25, 40, 90)]), hints: [0, 2] }) == game
  repeated = Save { ..save_of(:first, [(20, 0, 90), (20, 40, 90), (25, 40, 90)]), hints: [0, 3] }
  expect opened(repeated) == game
  game.unveil(copy game)
  expect opened(Save { ..repeated, is_unveiled: true }) == game
}

test "a hint that the first version had used up doesn't come back when a repeat is dropped" {
  save = Save { ..save_of(:first, [(20, 0, 90), (20, 40, 90), (25, 40, 20)]), hints: [2] }
  game = json.decode<Game>(save.text())
  expect game.hints == [1] and not game.is_hinting()
}

type Move = hint | overhead | low | climb

test "a game from the first version is what the same moves would make today" (
  moves: List<Move>,
  is_unveiled: Bool,
) {
  var today = Game(secret), sun = 20, shots = List<(Int, Int, Int)>(), hints = List<Int>()
  today.mix(Cloud.cut_at(1, 1))
  for move in moves {
    match move {
      :hint => {
        today.ask_for_hint()
        if not hints.has(shots.size) { hints.push(shots.size) }
      }
      :overhead | :low if shots.size < 6 => {
        patch = Patch { bearing: 2 * shots.size, height: if move == :overhead { 90 } else { 20 } }
        today.photograph(sun, patch, plates_only)
        shots.push((sun, patch.bearing, patch.height))
      }
      :overhead | :low => {}
      :climb => sun = min(sun + 5, 65)
    }
  }

  if is_unveiled { today.unveil(copy today) }
  expect opened(Save { ..save_of(:first, shots), hints, is_unveiled }) == today
}

test "a saved game is read only if it keeps the rules" {
  seven = List.filled_by(7, shot => (20, 2 * shot, 20))
  expect opened(save_of(:second, seven[..6])) is not none
  expect opened(save_of(:second, seven)) is none
  expect opened(Save { ..save_of(:second, seven[..6]), reading: 4 }) is none
  expect opened(save_of(:second, [(25, 0, 20), (20, 2, 20)])) is none
  expect opened(save_of(:second, [(20, 0, 90), (20, 40, 90)])) is none
}

test "a game that was saved before games were counted, or had notes, opens as it was" {
  var game = Game(secret)
  game.mix(Cloud.cut_at(1, 1))
  game.photograph(20, at(24), plates_only)
  expect opened(save_of(:second, [(20, 24, 20)])) == game
}

test "notes are saved, and are read only if they keep the rules" {
  var game = Game(secret)
  game.mix(Cloud.cut_at(1, 1))
  for note in [more_plates(5), few_plates] { game.add_note(note) }
  expect json.try_decode<Game>(json.encode(game)) == game

  notes: List<(Text, Text, Int)> = [("plates", "more", 5), ("plates", "fewer", 8)]
  text = Save { ..save_of(:second, []), notes }.text()
  expect json.try_decode<Game>(text) == game
  expect json.try_decode<Game>(text.replace("fewer", "more")) is none
  expect json.try_decode<Game>(text.replace(`"than":5`, `"than":10`)) is none
}
