import ./cloud { Kind }
import ./note { Way }
import ./saves { Save, Version }
import ./sky

const secret = Cloud { plates: 6, columns: 1, tumbling: 3 }
const plates_only = Glow { plates: 200, columns: 0, tumbling: 0 }

fn at(bearing: Int) -> Patch { Patch { bearing, height: 20 } }

// Each cloud is due 1,000 times, with a standard deviation of 31.
test "each of the 66 clouds is hidden about as often as any other" {
  var counts = Map<Cloud, Int>()
  for _ in 0..66_000 { counts.get_or_insert(Game.drawn().hidden, 0) += 1 }
  expect counts.size == 66 and counts.all((_, count) => 850 < count < 1150)
}

test "a photograph has the hidden cloud's reading, and not the test cloud's" {
  var game = Game(secret)
  game.photograph(20, at(24), plates_only)
  expect game.photos.map(photo => photo.reading) == [3]
  expect game.photos[0].fits(secret) and not game.photos[0].fits(game.test_cloud)
}

test "there are six exposures" {
  var game = Game(secret)
  for shot in 0..7 { game.photograph(20, at(2 * shot), plates_only) }
  expect game.photos.map(photo => photo.patch.bearing) == [0, 2, 4, 6, 8, 10]
  expect game.exposures_left() == 0 and game.refusal(65, at(90)) == :no_film
}

test "the sun may stay or climb, and a patch can be taken again only once it has climbed" {
  var game = Game(secret)
  game.photograph(30, at(0), plates_only)
  expect game.refusal(25, at(10)) == :sun_has_passed
  expect game.refusal(30, at(0)) == :already_taken
  expect game.refusal(30, at(10)) is none and game.refusal(35, at(0)) is none
}

test "the patch overhead is one piece of sky, whichever way the camera faces" {
  var game = Game(secret)
  game.photograph(20, Patch { bearing: 0, height: 90 }, plates_only)
  expect game.refusal(20, Patch { bearing: 40, height: 90 }) == :already_taken
  expect game.refusal(20, Patch { bearing: 40, height: 88 }) is none
  expect game.refusal(25, Patch { bearing: 40, height: 90 }) is none
}

test "unveiling gives the answer, and ends the game" {
  var game = Game(secret)
  game.mix(Cloud.cut_at(5, 7))
  expect game.answer() is none

  game.unveil(copy game)
  game.mix(secret)
  expect game.answer() == secret and game.test_cloud == Cloud.cut_at(5, 7)
  expect game.refusal(20, at(0)) == :unveiled
}

test "at every exposure, the two prints are the same only when the clouds are" {
  traced = sky.trace(20, 20_000)
  var game = Game(secret)
  negative = Negative(traced, at(24))
  expect game.prints(negative) is none
  game.photograph(20, at(24), traced.glow(at(24)))
  game.photograph(25, at(26), traced.glow(at(26)))
  expect game.prints(Negative(traced, at(26))) is none

  for mixture in cloud.all_clouds() {
    game.mix(mixture)
    for stops in -2..=2 {
      prints = game.prints(negative, stops: stops) else panic("the photograph was taken")
      expect (prints.test == prints.hidden) == (mixture == secret)
    }
  }
}

// A wide print's pixels that are within a photograph's radius of its middle, and then the rest.
fn parted(pixels: Pixels, width: Int = 256) -> (Pixels, Pixels) {
  var inside = Pixels(), outside = Pixels()
  middle = F64(width - 1) / 2.0
  for at, level in pixels {
    is_inside = (F64(at / 4 % width) - middle).hypot(F64(at / 4 / width) - middle) < 64.0
    if is_inside { inside.push(level) } else { outside.push(level) }
  }

  (inside, outside)
}

test "a wide print has the photograph inside its ring, and the hidden sky outside only once it's unveiled" {
  traced = sky.trace(20, 20_000)
  var game = Game(secret)
  negative = WideNegative(traced, at(24))
  expect game.wide_prints(negative) is none
  game.photograph(20, at(24), traced.glow(at(24)))

  for outer_cloud in [game.test_cloud, secret] {
    for stops in -2..=2 {
      prints = game.prints(Negative(traced, at(24)), stops: stops) else panic("it was taken")
      wide = game.wide_prints(negative, stops: stops) else panic("it was taken")
      sky_of_test = parted(negative.around.develop(game.test_cloud, stops: stops)).1
      sky_of_outer = parted(negative.around.develop(outer_cloud, stops: stops)).1
      expect parted(wide.test) == (parted(prints.test, width: 128).0, sky_of_test)
      expect parted(wide.hidden) == (parted(prints.hidden, width: 128).0, sky_of_outer)
      expect (sky_of_outer == sky_of_test) == not game.is_unveiled
    }

    game.unveil(copy game)
  }
}

test "a hint is counted once, and lasts until the next photograph" {
  var game = Game(secret)
  game.ask_for_hint()
  game.ask_for_hint()
  expect game.is_hinting() and game.hints.size == 1
  game.photograph(20, at(24), plates_only)
  expect not game.is_hinting()
}

// A save of the secret cloud, whose photographs have the glow `plates_only`.
fn save_of(version: Version, shots: List<(Int, Int, Int)>) -> Save {
  Save { version, hidden: (6, 1, 3), test_cloud: (1, 0, 9), shots, plates_glow: 200, reading: 3 }
}

fn opened(save: Save) -> Game? { json.try_decode<Game>(save.text()) }

test "a game from the first version goes on as it was, less any repeat of the patch overhead" {
  var game = Game(secret)
  game.mix(Cloud.cut_at(1, 1))
  game.ask_for_hint()
  game.photograph(20, Patch { bearing: 0, height: 90 }, plates_only)
  game.photograph(25, Patch { bearing: 40, height: 90 }, plates_only)
  game.ask_for_hint()

  expect opened(Save { ..save_of(:first, [(20, 0, 90), (25, 40, 90)]), hints: [0, 2] }) == game
  repeated = Save { ..save_of(:first, [(20, 0, 90), (20, 40, 90), (25, 40, 90)]), hints: [0, 3] }
  expect opened(repeated) == game
  game.unveil(copy game)
  expect opened(Save { ..repeated, is_unveiled: true }) == game
}

test "a hint that the first version had used up doesn't come back when a repeat is dropped" {
  save = Save { ..save_of(:first, [(20, 0, 90), (20, 40, 90), (25, 40, 20)]), hints: [2] }
  game = json.decode<Game>(save.text())
  expect game.hints == [1] and not game.is_hinting()
}

type Move = hint | overhead | low | climb

test "a game from the first version is what the same moves would make today" (
  moves: List<Move>,
  is_unveiled: Bool,
) {
  var today = Game(secret), sun = 20, shots = List<(Int, Int, Int)>(), hints = List<Int>()
  today.mix(Cloud.cut_at(1, 1))
  for move in moves {
    match move {
      :hint => {
        today.ask_for_hint()
        if not hints.has(shots.size) { hints.push(shots.size) }
      }
      :overhead | :low if shots.size < 6 => {
        patch = Patch { bearing: 2 * shots.size, height: if move == :overhead { 90 } else { 20 } }
        today.photograph(sun, patch, plates_only)
        shots.push((sun, patch.bearing, patch.height))
      }
      :overhead | :low => {}
      :climb => sun = min(sun + 5, 65)
    }
  }

  if is_unveiled { today.unveil(copy today) }
  expect opened(Save { ..save_of(:first, shots), hints, is_unveiled }) == today
}

test "a saved game is read only if it keeps the rules" {
  seven = List.filled_by(7, shot => (20, 2 * shot, 20))
  expect opened(save_of(:second, seven[..6])) is not none
  expect opened(save_of(:second, seven)) is none
  expect opened(Save { ..save_of(:second, seven[..6]), reading: 4 }) is none
  expect opened(save_of(:second, [(25, 0, 20), (20, 2, 20)])) is none
  expect opened(save_of(:second, [(20, 0, 90), (20, 40, 90)])) is none
}

test "a game that was saved before games were counted, or had notes, opens as it was" {
  var game = Game(secret)
  game.mix(Cloud.cut_at(1, 1))
  game.photograph(20, at(24), plates_only)
  expect opened(save_of(:second, [(20, 24, 20)])) == game
}

fn more_plates(than: Int) -> Note { Note { kind: :plates, way: :more, than } }
const few_plates = Note { kind: :plates, way: :fewer, than: 8 }

test "a kind has one note each way, and the newer replaces the older, even if it's looser" {
  var game = Game(secret)
  for note in [more_plates(5), few_plates, more_plates(2)] { game.add_note(note) }
  game.mix(Cloud.cut_at(9, 9))
  expect game.notes == [few_plates, more_plates(2)] and game.notes_against(game.test_cloud) == 1

  // A tab that's behind may ask to remove a note that's been replaced.
  game.remove_note(more_plates(5))
  game.remove_note(few_plates)
  expect game.notes == [more_plates(2)]

  game.unveil(copy game)
  game.add_note(few_plates)
  game.remove_note(more_plates(2))
  expect game.notes == [more_plates(2)] and game.followed_by(Game(secret)).notes == []
}

test "notes are saved, and are read only if they keep the rules" {
  var game = Game(secret)
  game.mix(Cloud.cut_at(1, 1))
  for note in [more_plates(5), few_plates] { game.add_note(note) }
  expect json.try_decode<Game>(json.encode(game)) == game

  notes: List<(Text, Text, Int)> = [("plates", "more", 5), ("plates", "fewer", 8)]
  text = Save { ..save_of(:second, []), notes }.text()
  expect json.try_decode<Game>(text) == game
  expect json.try_decode<Game>(text.replace("fewer", "more")) is none
  expect json.try_decode<Game>(text.replace(`"than":5`, `"than":10`)) is none
}

// The model keeps a lower and an upper bound for each kind, and knows nothing of a list of notes.
test "the leading mixtures are those within the latest bounds, if any is" (
  hidden_cuts: (u8, u8),
  presses: List<(Kind, Way, u8, Bool)>,
) {
  var game = Game(Cloud.cut_at(hidden_cuts.0 % 11, hidden_cuts.1 % 11))
  game.photograph(20, at(24), plates_only)
  metered = copy game.candidates()
  var above = [-1, -1, -1], below = [11, 11, 11]
  for (kind, way, shares, is_removed) in presses {
    test_cloud = Cloud.cut_at(shares % 11, shares / 11 % 11)
    note = Note.comparing(kind, way, test_cloud) else continue
    game.add_note(note)
    if is_removed { game.remove_note(note) }
    match way {
      :more => above[Int(kind)] = if is_removed { -1 } else { test_cloud.shares(kind) }
      :fewer => below[Int(kind)] = if is_removed { 11 } else { test_cloud.shares(kind) }
    }

    within = metered.filter(mixture => {
      above[0] < mixture.plates < below[0]
        and above[1] < mixture.columns < below[1]
        and above[2] < mixture.tumbling < below[2]
    })

    expect game.candidates() == metered and game.noted_candidates() == within
    expect game.leading() == if within.is_empty() { metered } else { within }
  }
}
