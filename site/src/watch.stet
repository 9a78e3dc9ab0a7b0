// The state of the page, and what the player can do to it.
import storage
import ./cloud { Cloud }
import ./game { Game, Photo }
import ./hint
import ./lens { Negative }
import ./note { Note }
import ./patch { Patch, SunHeight }
import ./skies
import ./study

const first_sun = 20
const first_aim = Patch { bearing: 24, height: 20 }

// The game is saved at every change, so a reload neither loses it nor gives the exposures back.
// The spare one stands in whenever there's no save that can be read.
var spare_game = Game.drawn()
live saved = storage.slot("game", @spare_game)
pub live game = @saved.value

// A saved game may have begun as the spare, whose cloud is then no longer a secret.
task renew_spare {
  restart on @saved.found

  if @saved.found is not none { @spare_game = Game.drawn() }
}

pub var sun: SunHeight = @game.photos.last()?.sun else first_sun
pub var aim = first_aim

// Which sky the dome shows, once the hidden one is unveiled.
pub table Showing | label: Str {
  hidden          | "Hidden"
  halves          | "Half and half"
  test            | "Test"
}

pub var showing = Showing.hidden

var last_seen = @game

// Whichever tab begins a game, this one starts afresh. No sky can be chosen until the game is
// unveiled, so its ending opens on the hidden one. An unveiling, too, brings the dome back.
task meet_new_game {
  restart on @game

  is_new = not @game.goes_on_from(@last_seen)
  if is_new { (@sun, @aim, @showing) = (first_sun, first_aim, :hidden) }
  if is_new or @game.is_unveiled != @last_seen.is_unveiled { study.close() }
  @last_seen = @game
}

pub live refusal = @game.refusal(@sun, @aim)

// There's nothing to warn of until the sky is traced, since the shutter waits for that.
pub live mirrored_photo = if skies.current is none {
  none
} else {
  @game.mirrored_photo(@sun, @aim)
}

pub live clouds_showing: List<Cloud> = match (@game.answer(), @showing) {
  (some(answer), :hidden) => [answer]
  (some(answer), :halves) => [answer, @game.test_cloud]
  else => [@game.test_cloud]
}

pub live candidates = @game.candidates()
pub live leading = @game.leading()
pub live is_hinting = @game.is_hinting()

// Whether some patch could be photographed at this height of the sun.
live is_open = @refusal is none | some(:already_taken)

// While a hint lasts, it follows the sun and the notes.
pub live hinted_patch = if @is_hinting and @is_open and skies.current is some(sky) {
  hint.best_patch(@leading, sky.value)
} else {
  none
}

// Cutting a negative is slow, so these steps keep it from happening whenever the test cloud
// changes. A photograph has no negative, and so no prints, until its sky has been traced.
live photos = @game.photos
pub live negatives = @photos.map(negative_of)
pub live prints = @negatives.map(negative => @game.prints((try negative).value))

fn negative_of(photo: Photo) -> Frozen<Negative>? {
  sky = try skies.at(photo.sun)
  Frozen.of(Negative(sky.value, photo.patch))
}

pub fn move_sun(height: Int) {
  study.close()
  @sun = SunHeight.of(height) else return
}

pub fn aim_at(patch: Patch) { @aim = patch }

pub fn photograph() {
  study.close()
  sky = skies.current else return
  (seen, height, patch, glow) = (@game, sky.sun, @aim, sky.glow(@aim))

  // If this tab has missed the start of a new game, its sun was set for the old one.
  @saved.change(game => if game.goes_on_from(seen) { game.photograph(height, patch, glow) })
}

pub fn ask_for_hint() {
  study.close()
  @saved.change(game => game.ask_for_hint())
  @aim = @hinted_patch else return
}

pub fn mix(mixture: Cloud) { @saved.change(game => game.mix(mixture)) }

pub fn add_note(note: Note) {
  seen = @game

  // If this tab has missed the start of a new game, its note is about the old one's cloud.
  @saved.change(game => if game.goes_on_from(seen) { game.add_note(note) })
}

pub fn remove_note(note: Note) {
  seen = @game
  @saved.change(game => if game.goes_on_from(seen) { game.remove_note(note) })
}

// Sets the sun and the camera as they were for a photograph, so that it shows on the dome.
pub fn look_back(photo: Photo) {
  study.close()
  (@sun, @aim) = (photo.sun, photo.patch)
}

pub fn unveil(seen: Game) { @saved.change(game => game.unveil(seen)) }

pub fn show(choice: Showing) {
  study.close()
  @showing = choice
}

pub fn start_again() {
  next = Game.drawn()
  @saved.change(game => game = game.followed_by(next))
}
