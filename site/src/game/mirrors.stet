// Halos are the same on both sides of the sun, so a photograph's mirror image shows nothing new.
part of game

// The mirror images of one sun's photographs, but for those that have been photographed themselves.
pub fn Game.mirror_images(self, sun: SunHeight) -> List<Patch> {
  claim every patch: Patch {
    is_mirror_image = any photo in @photos { mirrors(photo, sun, patch) }
    is_taken = any photo in @photos { photo.sun == sun and photo.patch.is_same_sky(patch) }
    result.has(patch) == (is_mirror_image and not is_taken and not @is_unveiled)
  }

  if @is_unveiled { return [] }
  images = @photos.filter(photo => photo.sun == sun).map(photo => photo.patch.mirror_image())
  images.filter(image => not @has_taken(sun, image))
}

// The index of the photograph that this one would mirror, if this one could be taken.
pub fn Game.mirrored_photo(self, sun: SunHeight, patch: Patch) -> Int? {
  spec is_mirror_image = any photo in @photos { mirrors(photo, sun, patch) }
  claim (result is not none) == (is_mirror_image and @refusal(sun, patch) is none)
  claim if result is some(index) {
    0 <= index < @photos.size and mirrors(@photos[index], sun, patch)
  }

  if @refusal(sun, patch) is not none { return none }
  @photos.find_where(photo => photo.sun == sun and photo.patch.mirror_image() == patch)
}

// A photograph that's warned of can be taken, and rules out no mixture.
pub proof fn a_warning_is_true(game: Game, sky: Sky, patch: Patch) {
  require every photo in game.photos {
    if photo.sun == sky.sun { photo.glow == sky.glow(photo.patch) }
  }

  require game.mirrored_photo(sky.sun, patch) is not none

  spec after = photographed(game, sky, patch)
  claim after.photos.size == game.photos.size + 1
  claim every mixture in game.candidates() { after.candidates().has(mixture) }
}

spec fn mirrors(photo: Photo, sun: SunHeight, patch: Patch) -> Bool {
  photo.sun == sun and photo.patch.height == patch.height and photo.patch.bearing == -patch.bearing
}

spec fn photographed(game: Game, sky: Sky, patch: Patch) -> Game {
  var after = game
  after.photograph(sky.sun, patch, sky.glow(patch))
  after
}
