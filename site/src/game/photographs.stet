// Taking photographs, and the mixtures that their meter readings leave.
part of game

pub const exposures = 6

// `reading` is what the meter said of the hidden cloud, and `glow` gives any other cloud's.
pub data Photo { sun: SunHeight, patch: Patch, glow: Glow, reading: Int }
pub Photo is Json

pub fn Photo.fits(self, cloud: Cloud) -> Bool {
  claim result == meter.shows(@reading, @glow, cloud)

  @glow.reading(cloud) == @reading
}

pub type Refusal = unveiled | no_film | sun_has_passed | already_taken

pub fn Game.exposures_left(self) -> Int {
  claim result == 6 - @photos.size

  exposures - @photos.size
}

// Why this photograph can't be taken, or none if it can.
pub fn Game.refusal(self, sun: SunHeight, patch: Patch) -> Refusal? {
  // The reason is true, and the player is told to aim elsewhere only if that would be enough.
  spec has_film = @photos.size < 6
  spec has_passed = any photo in @photos { photo.sun > sun }
  spec is_repeat = any photo in @photos { photo.sun == sun and photo.patch.is_same_sky(patch) }
  claim (result == :unveiled) == @is_unveiled
  claim if result == :no_film { not has_film }
  claim if result == :sun_has_passed { has_passed }
  claim if result == :already_taken { has_film and not has_passed and is_repeat }

  if @is_unveiled { return :unveiled }
  if @exposures_left() == 0 { return :no_film }
  if @photos.any(photo => photo.sun > sun) { return :sun_has_passed }
  if @has_taken(sun, patch) { return :already_taken }
  none
}

fn Game.has_taken(self, sun: SunHeight, patch: Patch) -> Bool {
  @photos.any(photo => photo.sun == sun and photo.patch.is_same_sky(patch))
}

// `glow` is the sky's, at that patch and that height of the sun.
pub fn Game.photograph(edit self, sun: SunHeight, patch: Patch, glow: Glow) {
  spec is_new = every photo in old @photos {
    photo.sun < sun or (photo.sun == sun and not photo.patch.is_same_sky(patch))
  }

  spec is_allowed = is_new and old @photos.size < 6 and not old @is_unveiled
  spec taken = Photo { sun, patch, glow, reading: glow.reading(old @hidden) }
  claim @photos == if is_allowed { old @photos + [taken] } else { old @photos }
  claim identical(self, Game { ..old self, photos: @photos })

  if @refusal(sun, patch) is not none { return }
  @photos.push(Photo { sun, patch, glow, reading: glow.reading(@hidden) })
}

// The candidates are the mixtures that agree with every meter reading so far.
pub fn Game.candidates(self) -> List<Cloud> {
  claim every mixture: Cloud {
    result.has(mixture)
      == every photo in @photos { meter.shows(photo.reading, photo.glow, mixture) }
  }

  // None is listed twice, which would swell their count and sway the hints.
  claim every mixture: Cloud { result.count(other => other == mixture) <= 1 }

  // The right answer is never ruled out.
  claim result.has(@hidden)

  cloud.all_clouds().filter(mixture => @photos.all(photo => photo.fits(mixture)))
}
