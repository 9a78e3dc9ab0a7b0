// Finds where to look next. A hint is told only the leading candidates, and never which of them is
// right.
import ./cloud { Cloud }
import ./game { Game, Photo }
import ./meter { Glow }
import ./patch { Patch, PatchNumber, patch_count }
import ./sky { Sky }

// How much some clouds differ in a patch: the gap in bars, added up over every pair of them.
fn difference(clouds: [Cloud], glow: Glow) -> Int {
  claim result == clouds.sum(a => clouds.sum(b => (glow.reading(a) - glow.reading(b)).abs()))
  claim result >= 0
  claim (result > 0) == tells_apart(glow, clouds)

  readings = clouds.map(cloud => glow.reading(cloud))
  readings.sum(a => readings.sum(b => (a - b).abs()))
}

spec fn tells_apart(glow: Glow, clouds: [Cloud]) -> Bool {
  any a in clouds {
    any b in clouds { glow.reading(a) != glow.reading(b) }
  }
}

// The patch where the candidates differ most, or none if they read the same all over this sky.
pub fn best_patch(candidates: [Cloud], sky: Sky) -> Patch? {
  claim if result is some(best) {
    every patch: Patch {
      difference(candidates, sky.glow(patch)) <= difference(candidates, sky.glow(best))
    }
  }

  // A hint never wastes an exposure, and is never held back while some patch would help.
  claim if result is some(best) { tells_apart(sky.glow(best), candidates) }
  claim if result is none {
    every patch: Patch { not tells_apart(sky.glow(patch), candidates) }
  }

  var best: PatchNumber = 0, most = 0
  for number in 0..patch_count {
    invariant every earlier in 0..number { difference(candidates, sky.glows[earlier]) <= most }
    invariant most == 0 or most == difference(candidates, sky.glows[best])

    gap = difference(candidates, sky.glows[number])
    if gap > most { (best, most) = (number, gap) }
  }

  if most > 0 { Patch.numbered(best) } else { none }
}

// A hint never points to sky that's been photographed under this sun, or to its mirror image.
pub proof fn never_repeats(game: Game, sky: Sky, photo: Photo, hinted: Patch) {
  require game.photos.has(photo) and photo.glow == sky.glow(photo.patch)
  require best_patch(game.leading(), sky) == hinted

  claim not hinted.is_same_sky(photo.patch)
  claim hinted.height != photo.patch.height or hinted.bearing != -photo.patch.bearing
}
