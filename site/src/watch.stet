// The game that's being played, which all tabs share. This is the only file that changes it or
// saves it, so it's trusted with the hidden cloud.
import storage
import ./cloud { Cloud }
import ./game { Game }
import ./note { Note }
import ./patch { Patch }
import ./sky { Sky }

// The game is saved at every change, so a reload neither loses it nor gives the exposures back.
// The spare one stands in whenever there's no save that can be read.
var spare_game = Game.drawn()
live saved = storage.slot("game", @spare_game)
pub live game = @saved.value

// A saved game may have begun as the spare, whose cloud is then no longer a secret.
task renew_spare {
  restart on @saved.found

  if @saved.found is not none { @spare_game = Game.drawn() }
}

// A move is made on the newest save, which may be a new game whose start this tab has missed. A
// photograph's sun was set for the old game, and a note is about the old cloud, so those are
// dropped, and the tab just catches up.
fn change_unless_behind(make_move: pure fn(edit Game)) {
  seen = @game
  @saved.change(game => if game.goes_on_from(seen) { make_move(edit game) })
}

pub fn photograph(sky: Sky, patch: Patch) {
  (sun, glow) = (sky.sun, sky.glow(patch))
  change_unless_behind(game => game.photograph(sun, patch, glow))
}

pub fn add_note(note: Note) { change_unless_behind(game => game.add_note(note)) }
pub fn remove_note(note: Note) { change_unless_behind(game => game.remove_note(note)) }

// These two are made even by a tab that's behind. They spend no film and say nothing of the old
// cloud: a mixture suits any game, and a hint is worked out from the game that's now saved.
pub fn mix(mixture: Cloud) { @saved.change(game => game.mix(mixture)) }
pub fn ask_for_hint() { @saved.change(game => game.ask_for_hint()) }

// The game's own rules keep a tab that's behind from doing harm with these two.
pub fn unveil(seen: Game) { @saved.change(game => game.unveil(seen)) }

pub fn start_again() {
  next = Game.drawn()
  @saved.change(game => game = game.followed_by(next))
}
