// What this tab is looking at: the sun's height, the camera's aim, and whose sky is on the dome.
// None of it is saved.
import ./game { Photo }
import ./halos { Halves }
import ./patch { Patch, SunHeight }
import ./watch

const first_sun = 20
const first_aim = Patch { bearing: 24, height: 20 }

pub var sun: SunHeight = watch.game.photos.last()?.sun else first_sun
pub var aim = first_aim

// Why a photograph can't be taken from here, or none if it can.
pub live refusal = watch.game.refusal(@sun, @aim)

// Which sky the dome shows, once the hidden one is unveiled.
pub table Showing | label: Str {
  hidden          | "Hidden"
  halves          | "Half and half"
  test            | "Test"
}

pub var showing = Showing.hidden

pub live halves = match (watch.game.answer(), @showing) {
  (some(answer), :hidden) => Halves { left: answer, right: answer }
  (some(answer), :halves) => Halves { left: answer, right: watch.game.test_cloud }
  else => Halves { left: watch.game.test_cloud, right: watch.game.test_cloud }
}

pub fn move_sun(height: Int) { @sun = SunHeight.of(height) else return }
pub fn aim_at(patch: Patch) { @aim = patch }
pub fn show(choice: Showing) { @showing = choice }

// Sets the sun and the camera as they were for a photograph, so that it shows on the dome.
pub fn look_back(photo: Photo) { (@sun, @aim) = (photo.sun, photo.patch) }

// No sky can be chosen until a game is unveiled, so its ending opens on the hidden one.
pub fn start_afresh() { (@sun, @aim, @showing) = (first_sun, first_aim, :hidden) }
