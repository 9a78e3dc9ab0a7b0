// What a move does to the game, the viewpoint and the light table together. This file decides which
// moves close the table.
import ./game { Photo }
import ./hinting
import ./skies
import ./study
import ./touch { Move }
import ./viewpoint { Showing }
import ./watch

// Makes a move that controls.stet has let through. Only the sun's needs the dome, since the mixer
// works beside the table, and the camera can't be aimed from there.
pub fn make(move: Move) {
  match move {
    :sun(height) => {
      study.close()
      viewpoint.move_sun(height)
    }
    :exposure(stops) => study.expose(stops)
    :mix(mixture) => if mixture != watch.game.test_cloud { watch.mix(mixture) }
    :aim(patch) => viewpoint.aim_at(patch)
  }
}

// The buttons whose results show on the dome, which all bring it back.
pub type Button = shutter | hint | look_back(Photo) | show(Showing)

pub fn press(button: Button) {
  study.close()
  match button {
    :shutter => if skies.current is some(sky) { watch.photograph(sky.value, viewpoint.aim) }
    :hint => {
      watch.ask_for_hint()
      if hinting.patch is some(patch) { viewpoint.aim_at(patch) }
    }
    :look_back(photo) => viewpoint.look_back(photo)
    :show(choice) => viewpoint.show(choice)
  }
}

var last_seen = watch.game

// Whichever tab begins a game, this one starts afresh. An unveiling, too, brings the dome back.
task meet_new_game {
  restart on watch.game

  is_new = not watch.game.goes_on_from(@last_seen)
  if is_new { viewpoint.start_afresh() }
  if is_new or watch.game.is_unveiled != @last_seen.is_unveiled { study.close() }
  @last_seen = watch.game
}
