// The proofs that a veiled game gives away nothing but its photographs.
part of game

// Every new game looks the same, whichever cloud it hides.
pub proof fn new_games_keep_the_secret(one: Cloud, other: Cloud) {
  claim Game { ..Game(one), hidden: other } == Game(other)
}

// Takes two veiled games that look alike, but may hide different clouds. Nothing that the page can
// ask tells them apart, other than the hidden cloud's print.
pub proof fn questions_keep_the_secret(
  a: Game,
  b: Game,
  sun: SunHeight,
  patch: Patch,
  negative: Negative,
  stops: Stops,
  seen: Game,
) {
  require not a.is_unveiled and not b.is_unveiled
  require a.test_cloud == b.test_cloud and a.photos == b.photos and a.hints == b.hints

  claim a.answer() == b.answer()
  claim a.candidates() == b.candidates()
  claim a.refusal(sun, patch) == b.refusal(sun, patch)
  claim a.mirror_images(sun) == b.mirror_images(sun)
  claim a.mirrored_photo(sun, patch) == b.mirrored_photo(sun, patch)
  claim a.exposures_left() == b.exposures_left() and a.is_hinting() == b.is_hinting()
  claim a.prints(negative, stops: stops)?.test == b.prints(negative, stops: stops)?.test
  claim if a.earlier_games == b.earlier_games {
    a.goes_on_from(seen) == b.goes_on_from(seen) and seen.goes_on_from(a) == seen.goes_on_from(b)
  }
}

// Takes two veiled games that look alike. A wide picture tells them apart only inside its ring, so
// it gives away none of the sky that wasn't photographed.
pub proof fn wide_prints_keep_the_secret(a: Game, b: Game, negative: WideNegative, stops: Stops) {
  require not a.is_unveiled and not b.is_unveiled
  require a.test_cloud == b.test_cloud and a.photos == b.photos

  spec ours = a.wide_prints(negative, stops: stops)
  spec theirs = b.wide_prints(negative, stops: stops)
  claim ours?.test == theirs?.test
  claim if ours is some(one) and theirs is some(other) {
    one.hidden.size == other.hidden.size and every at in 0..one.hidden.size {
      lens.in_ring(at / 4) is not none or one.hidden[at] == other.hidden[at]
    }
  }
}

// Takes two veiled games that look alike, so that a note may be right in one and wrong in the
// other. It's kept, removed and applied in just the same way in both.
pub proof fn notes_keep_the_secret(a: Game, b: Game, note: Note, mixture: Cloud) {
  require not a.is_unveiled and not b.is_unveiled
  require a.photos == b.photos and a.notes == b.notes

  claim noted(a, note).notes == noted(b, note).notes
  claim unnoted(a, note).notes == unnoted(b, note).notes
  claim a.notes_against(mixture) == b.notes_against(mixture)
  claim a.noted_candidates() == b.noted_candidates() and a.leading() == b.leading()
}
