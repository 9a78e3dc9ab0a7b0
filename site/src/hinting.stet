// The mixtures that are still in the running, and the patch that a hint rings. The search for that
// is slow, so these steps keep it from happening whenever the aim or the test cloud changes.
import ./hint
import ./skies
import ./viewpoint
import ./watch

pub live candidates = watch.game.candidates()
pub live leading = watch.game.leading()
pub live is_on = watch.game.is_hinting()

// Whether some patch could be photographed at this height of the sun.
live can_photograph = viewpoint.refusal is none | some(:already_taken)

// While a hint lasts, it follows the sun and the notes.
pub live patch = if @is_on and @can_photograph and skies.current is some(sky) {
  hint.best_patch(@leading, sky.value)
} else {
  none
}
