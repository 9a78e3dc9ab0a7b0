// The rules of one game. The hidden cloud is private to this file, and until it's unveiled, all
// that gets out is a picture and a meter reading for each photograph.
import json { Json }
import ./cloud { Cloud }
import ./film { Pixels, Stops }
import ./lens { Negative, WideNegative }
import ./meter { Glow }
import ./note { Note }
import ./patch { Patch, SunHeight }
import ./sky { Sky }

pub const exposures = 6

// `reading` is what the meter said of the hidden cloud, and `glow` gives any other cloud's.
pub data Photo { sun: SunHeight, patch: Patch, glow: Glow, reading: Int }
pub Photo is Json

pub fn Photo.fits(self, cloud: Cloud) -> Bool {
  claim result == meter.shows(@reading, @glow, cloud)

  @glow.reading(cloud) == @reading
}

// One patch of sky, as each of the two clouds shows it.
pub data Prints { hidden: Pixels, test: Pixels }

pub type Refusal = unveiled | no_film | sun_has_passed | already_taken

pub type Game {
  hidden: Cloud,
  pub readonly test_cloud: Cloud,
  pub readonly photos: List<Photo> = [],
  pub readonly is_unveiled: Bool = false,
  // How many photographs had been taken when each hint was asked for.
  pub readonly hints: List<Int> = [],
  // Oldest first.
  pub readonly notes: List<Note> = [],
  // How many games came before. A tab that has missed some saves can tell two games apart by this.
  earlier_games: Int = 0,
}
  claim @photos.size <= exposures
  // The sun never goes back down, and no piece of sky is photographed twice at one height of it.
  // allow(slow-guard): there are at most six photographs.
  claim every later in 0..@photos.size {
    every earlier in 0..later {
      (a, b) = (@photos[earlier], @photos[later])
      a.sun < b.sun or (a.sun == b.sun and not a.patch.is_same_sky(b.patch))
    }
  }
  // The meter never misleads. The right answer agrees with every reading.
  claim every photo in @photos { photo.fits(@hidden) }
  // A kind has at most one note each way.
  // allow(slow-guard): there are at most six notes.
  claim every later in 0..@notes.size {
    every earlier in 0..later {
      @notes[earlier].kind != @notes[later].kind or @notes[earlier].way != @notes[later].way
    }
  }
  // No move, even one that's added later, swaps the hidden cloud or gives an exposure back.
  claim every method { @hidden == old @hidden and @photos.starts_with(old @photos) }
  // No move can be mistaken for a new game.
  claim every method { @goes_on_from(old self) }
  // Once the sky is unveiled, nothing changes.
  claim every method {
    if old @is_unveiled { identical(self, old self) }
  }

pub Game is Json {
  is_saved = true
  version = 2

  // The moves are played again, so a photograph that repeated another gives its exposure back.
  fn upgrade(take old: GameV1) -> Game {
    var game = Game(old.hidden)
    for taken, photo in old.photos {
      if old.hints.has(taken) { game.ask_for_hint() }
      game.photograph(photo.sun, photo.patch, photo.glow)
    }

    if old.hints.has(old.photos.size) { game.ask_for_hint() }
    Game { ..game, test_cloud: old.test_cloud, is_unveiled: old.is_unveiled }
  }
}

// A game that was saved while the patch overhead could still be taken once from each bearing.
data GameV1 {
  hidden: Cloud,
  test_cloud: Cloud,
  photos: List<Photo> = [],
  is_unveiled: Bool = false,
  hints: List<Int> = [],
}

pub GameV1 is Json

pub fn Game.new(hidden: Cloud) -> Game {
  claim result.hidden == hidden and result.photos.is_empty() and result.hints.is_empty()
  claim result.notes.is_empty() and not result.is_unveiled

  Game { hidden, test_cloud: Cloud { plates: 3, columns: 3, tumbling: 4 } }
}

// Starts a game. There's one draw, with one ticket for each cloud, so they're all as likely.
pub fn Game.drawn() -> Game {
  claim Random.below.calls.size == 1
  claim before Random.below(tickets) { tickets == cloud.all_clouds().size }
  claim every Random.below(_) returned ticket { result == Game(cloud.all_clouds()[ticket]) }

  clouds = cloud.all_clouds()
  Game(clouds[Random.below(clouds.size)])
}

pub fn Game.exposures_left(self) -> Int {
  claim result == 6 - @photos.size

  exposures - @photos.size
}

fn Game.has_taken(self, sun: SunHeight, patch: Patch) -> Bool {
  @photos.any(photo => photo.sun == sun and photo.patch.is_same_sky(patch))
}

// Why this photograph can't be taken, or none if it can.
pub fn Game.refusal(self, sun: SunHeight, patch: Patch) -> Refusal? {
  // The reason is true, and the player is told to aim elsewhere only if that would be enough.
  spec has_film = @photos.size < 6
  spec has_passed = any photo in @photos { photo.sun > sun }
  spec is_repeat = any photo in @photos { photo.sun == sun and photo.patch.is_same_sky(patch) }
  claim (result == :unveiled) == @is_unveiled
  claim if result == :no_film { not has_film }
  claim if result == :sun_has_passed { has_passed }
  claim if result == :already_taken { has_film and not has_passed and is_repeat }

  if @is_unveiled { return :unveiled }
  if @exposures_left() == 0 { return :no_film }
  if @photos.any(photo => photo.sun > sun) { return :sun_has_passed }
  if @has_taken(sun, patch) { return :already_taken }
  none
}

spec fn mirrors(photo: Photo, sun: SunHeight, patch: Patch) -> Bool {
  photo.sun == sun and photo.patch.height == patch.height and photo.patch.bearing == -patch.bearing
}

// The mirror images of one sun's photographs, but for those that have been photographed themselves.
pub fn Game.mirror_images(self, sun: SunHeight) -> List<Patch> {
  claim every patch: Patch {
    is_mirror_image = any photo in @photos { mirrors(photo, sun, patch) }
    is_taken = any photo in @photos { photo.sun == sun and photo.patch.is_same_sky(patch) }
    result.has(patch) == (is_mirror_image and not is_taken and not @is_unveiled)
  }

  if @is_unveiled { return [] }
  images = @photos.filter(photo => photo.sun == sun).map(photo => photo.patch.mirror_image())
  images.filter(image => not @has_taken(sun, image))
}

// The index of the photograph that this one would mirror, if this one could be taken.
pub fn Game.mirrored_photo(self, sun: SunHeight, patch: Patch) -> Int? {
  spec is_mirror_image = any photo in @photos { mirrors(photo, sun, patch) }
  claim (result is not none) == (is_mirror_image and @refusal(sun, patch) is none)
  claim if result is some(index) {
    0 <= index < @photos.size and mirrors(@photos[index], sun, patch)
  }

  if @refusal(sun, patch) is not none { return none }
  @photos.find_where(photo => photo.sun == sun and photo.patch.mirror_image() == patch)
}

// A photograph that's warned of can be taken, and rules out no mixture.
pub proof fn a_warning_is_true(game: Game, sky: Sky, patch: Patch) {
  require every photo in game.photos {
    if photo.sun == sky.sun { photo.glow == sky.glow(photo.patch) }
  }

  require game.mirrored_photo(sky.sun, patch) is not none

  spec after = photographed(game, sky, patch)
  claim after.photos.size == game.photos.size + 1
  claim every mixture in game.candidates() { after.candidates().has(mixture) }
}

spec fn photographed(game: Game, sky: Sky, patch: Patch) -> Game {
  var after = game
  after.photograph(sky.sun, patch, sky.glow(patch))
  after
}

// `glow` is the sky's, at that patch and that height of the sun.
pub fn Game.photograph(edit self, sun: SunHeight, patch: Patch, glow: Glow) {
  spec is_new = every photo in old @photos {
    photo.sun < sun or (photo.sun == sun and not photo.patch.is_same_sky(patch))
  }

  spec is_allowed = is_new and old @photos.size < 6 and not old @is_unveiled
  spec taken = Photo { sun, patch, glow, reading: glow.reading(old @hidden) }
  claim @photos == if is_allowed { old @photos + [taken] } else { old @photos }
  claim identical(self, Game { ..old self, photos: @photos })

  if @refusal(sun, patch) is not none { return }
  @photos.push(Photo { sun, patch, glow, reading: glow.reading(@hidden) })
}

// The candidates are the mixtures that agree with every meter reading so far.
pub fn Game.candidates(self) -> List<Cloud> {
  claim every mixture: Cloud {
    result.has(mixture)
      == every photo in @photos { meter.shows(photo.reading, photo.glow, mixture) }
  }

  // None is listed twice, which would swell their count and sway the hints.
  claim every mixture: Cloud { result.count(other => other == mixture) <= 1 }

  // The right answer is never ruled out.
  claim result.has(@hidden)

  cloud.all_clouds().filter(mixture => @photos.all(photo => photo.fits(mixture)))
}

// A note takes the place of the kind's last one that way, even if it says less.
pub fn Game.add_note(edit self, note: Note) {
  spec others = (old @notes).filter(other => other.kind != note.kind or other.way != note.way)
  claim @notes == if old @is_unveiled { old @notes } else { others + [note] }
  claim identical(self, Game { ..old self, notes: @notes })

  if @is_unveiled { return }
  @notes.retain(other => other.kind != note.kind or other.way != note.way)
  @notes.push(note)
}

pub fn Game.remove_note(edit self, note: Note) {
  claim @notes == (old @notes).filter(other => other != note or old @is_unveiled)
  claim identical(self, Game { ..old self, notes: @notes })

  if not @is_unveiled { @notes.retain(other => other != note) }
}

// How many notes a mixture goes against.
pub fn Game.notes_against(self, mixture: Cloud) -> Int {
  claim result == @notes.size - @notes.count(note => note.fits(mixture))
  claim (result == 0) == every note in @notes { note.fits(mixture) }

  @notes.count(note => not note.fits(mixture))
}

// The candidates that fit every note too. There may be none, since a note may be wrong.
pub fn Game.noted_candidates(self) -> List<Cloud> {
  claim every mixture: Cloud {
    result.has(mixture)
      == (@candidates().has(mixture) and every note in @notes { note.fits(mixture) })
  }

  claim every mixture: Cloud { result.count(other => other == mixture) <= 1 }

  @candidates().filter(mixture => @notes_against(mixture) == 0)
}

// The mixtures that a hint lights, and tries to tell apart.
pub fn Game.leading(self) -> List<Cloud> {
  claim result == if @noted_candidates().is_empty() { @candidates() } else { @noted_candidates() }

  // However wrong the notes are, a hint has something to light, and nothing that the meter has
  // ruled out. Only a wrong note can keep it from lighting the right answer.
  claim not result.is_empty()
  claim every mixture in result {
    every photo in @photos { photo.fits(mixture) }
  }

  claim result.has(@hidden) or any note in @notes { not note.fits(@hidden) }

  fitting = @noted_candidates()
  if fitting.is_empty() { @candidates() } else { fitting }
}

// Writing or removing a note changes no reading, and no mixture's fit with the meter.
pub proof fn notes_leave_the_meter_alone(game: Game, note: Note) {
  claim noted(game, note).photos == game.photos and unnoted(game, note).photos == game.photos
  claim noted(game, note).candidates() == game.candidates()
  claim unnoted(game, note).candidates() == game.candidates()
}

spec fn noted(game: Game, note: Note) -> Game {
  var after = game
  after.add_note(note)
  after
}

spec fn unnoted(game: Game, note: Note) -> Game {
  var after = game
  after.remove_note(note)
  after
}

// A hint lasts until the next photograph.
pub fn Game.is_hinting(self) -> Bool { not @is_unveiled and @hints.has(@photos.size) }

pub fn Game.ask_for_hint(edit self) {
  claim identical(self, Game { ..old self, hints: @hints })

  // A hint is given whenever the game is still on, and counted once between photographs.
  spec is_counted = any taken in old @hints { taken == (old @photos).size }
  claim @is_hinting() == not @is_unveiled
  claim @hints == if @is_unveiled or is_counted { old @hints } else { old @hints + [@photos.size] }

  if not @is_unveiled and not @is_hinting() { @hints.push(@photos.size) }
}

// Nobody can change their answer once they've seen the right one.
pub fn Game.mix(edit self, cloud: Cloud) {
  claim @test_cloud == if old @is_unveiled { old @test_cloud } else { cloud }
  claim identical(self, Game { ..old self, test_cloud: @test_cloud })

  if not @is_unveiled { @test_cloud = cloud }
}

// `seen` is the game that the player chose to answer. Another tab may have played on since.
pub fn Game.unveil(edit self, seen: Game) {
  claim @is_unveiled == (old @is_unveiled or old self == seen)
  claim identical(self, Game { ..old self, is_unveiled: @is_unveiled })

  if self == seen { @is_unveiled = true }
}

// A game gives way to the next only once it's over.
pub fn Game.followed_by(self, next: Game) -> Game {
  claim result
    == if @is_unveiled { Game { ..next, earlier_games: result.earlier_games } } else { self }
  claim if @is_unveiled { result.earlier_games == @earlier_games + 1 }

  if @is_unveiled { Game { ..next, earlier_games: @earlier_games + 1 } } else { self }
}

// Whether this is still the game that was seen, though moves may have been made since. The count
// starts over if the save is lost, but then the photographs go, or the veil comes back.
pub fn Game.goes_on_from(self, seen: Game) -> Bool {
  @earlier_games == seen.earlier_games
    and @photos.starts_with(seen.photos)
    and (@is_unveiled or not seen.is_unveiled)
}

// Takes a game as a tab last saw it, and any moment of the next game. However alike the two look,
// they're never taken for one.
pub proof fn a_new_game_is_noticed(seen: Game, ended: Game, next: Game, now: Game) {
  require ended.goes_on_from(seen) and ended.is_unveiled
  require now.goes_on_from(ended.followed_by(next))

  claim not now.goes_on_from(seen)
}

pub fn Game.answer(self) -> Cloud? {
  claim result == if @is_unveiled { some(@hidden) } else { none }

  if @is_unveiled { @hidden } else { none }
}

// Develops a negative for both clouds, unless that photograph hasn't been taken.
pub fn Game.prints(self, negative: Negative, stops: Stops = 0) -> Prints? {
  spec is_taken = any photo in @photos {
    photo.sun == negative.sun and photo.patch == negative.patch
  }

  claim (result is not none) == is_taken
  claim if result is some(prints) {
    prints.hidden == negative.light.develop(@hidden, stops: stops)
      and prints.test == negative.light.develop(@test_cloud, stops: stops)
  }

  // The right answer never looks wrong.
  claim if result is some(prints) and @test_cloud == @hidden { prints.test == prints.hidden }

  if not @photos.any(photo => photo.sun == negative.sun and photo.patch == negative.patch) {
    return none
  }

  Prints {
    hidden: negative.light.develop(@hidden, stops: stops),
    test: negative.light.develop(@test_cloud, stops: stops),
  }
}

// The same two prints, each with the sky around it. The hidden cloud wasn't photographed there, so
// until it's unveiled, both have the test cloud's sky around them, as on the dome.
pub fn Game.wide_prints(self, negative: WideNegative, stops: Stops = 0) -> Prints? {
  spec narrow = @prints(negative.photograph, stops: stops)
  spec outer_cloud = if @is_unveiled { @hidden } else { @test_cloud }
  claim (result is none) == (narrow is none)
  claim if result is some(wide) and narrow is some(prints) {
    lens.is_inset(wide.hidden, prints.hidden, negative.around.develop(outer_cloud, stops: stops))
      and lens.is_inset(wide.test, prints.test, negative.around.develop(@test_cloud, stops: stops))
  }

  // The right answer never looks wrong.
  claim if result is some(wide) and @test_cloud == @hidden { wide.test == wide.hidden }

  prints = try @prints(negative.photograph, stops: stops)
  test_sky = negative.around.develop(@test_cloud, stops: stops)
  hidden = if @is_unveiled {
    lens.inset(prints.hidden, negative.around.develop(@hidden, stops: stops))
  } else {
    lens.inset(prints.hidden, test_sky)
  }

  Prints { hidden, test: lens.inset(prints.test, test_sky) }
}

// Every new game looks the same, whichever cloud it hides.
pub proof fn new_games_keep_the_secret(one: Cloud, other: Cloud) {
  claim Game { ..Game(one), hidden: other } == Game(other)
}

// Takes two veiled games that look alike, but may hide different clouds. Nothing that the page can
// ask tells them apart, other than the hidden cloud's print.
pub proof fn questions_keep_the_secret(
  a: Game,
  b: Game,
  sun: SunHeight,
  patch: Patch,
  negative: Negative,
  stops: Stops,
  seen: Game,
) {
  require not a.is_unveiled and not b.is_unveiled
  require a.test_cloud == b.test_cloud and a.photos == b.photos and a.hints == b.hints

  claim a.answer() == b.answer()
  claim a.candidates() == b.candidates()
  claim a.refusal(sun, patch) == b.refusal(sun, patch)
  claim a.mirror_images(sun) == b.mirror_images(sun)
  claim a.mirrored_photo(sun, patch) == b.mirrored_photo(sun, patch)
  claim a.exposures_left() == b.exposures_left() and a.is_hinting() == b.is_hinting()
  claim a.prints(negative, stops: stops)?.test == b.prints(negative, stops: stops)?.test
  claim if a.earlier_games == b.earlier_games {
    a.goes_on_from(seen) == b.goes_on_from(seen) and seen.goes_on_from(a) == seen.goes_on_from(b)
  }
}

// Takes two veiled games that look alike. A wide picture tells them apart only inside its ring, so
// it gives away none of the sky that wasn't photographed.
pub proof fn wide_prints_keep_the_secret(a: Game, b: Game, negative: WideNegative, stops: Stops) {
  require not a.is_unveiled and not b.is_unveiled
  require a.test_cloud == b.test_cloud and a.photos == b.photos

  spec ours = a.wide_prints(negative, stops: stops)
  spec theirs = b.wide_prints(negative, stops: stops)
  claim ours?.test == theirs?.test
  claim if ours is some(one) and theirs is some(other) {
    one.hidden.size == other.hidden.size and every at in 0..one.hidden.size {
      lens.in_ring(at / 4) is not none or one.hidden[at] == other.hidden[at]
    }
  }
}

// Takes two veiled games that look alike, so that a note may be right in one and wrong in the
// other. It's kept, removed and applied in just the same way in both.
pub proof fn notes_keep_the_secret(a: Game, b: Game, note: Note, mixture: Cloud) {
  require not a.is_unveiled and not b.is_unveiled
  require a.photos == b.photos and a.notes == b.notes

  claim noted(a, note).notes == noted(b, note).notes
  claim unnoted(a, note).notes == unnoted(b, note).notes
  claim a.notes_against(mixture) == b.notes_against(mixture)
  claim a.noted_candidates() == b.noted_candidates() and a.leading() == b.leading()
}
