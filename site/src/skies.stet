// Traces the sky in the background, for one height of the sun after another, and keeps them all.
import worker
import ./patch { SunHeight }
import ./sky { Sky }
import ./viewpoint
import ./watch

var traced = Map<SunHeight, Frozen<Sky>>()
pub var has_failed = false

// The sky at the height that the sun has been set to, once it's traced.
pub live current = at(viewpoint.sun)

pub fn at(sun: SunHeight) -> Frozen<Sky>? { @traced.get(sun) }
pub fn try_again() { @has_failed = false }

fn is_on_screen(sun: SunHeight) -> Bool {
  sun == viewpoint.sun or watch.game.photos.any(photo => photo.sun == sun)
}

live untraced = patch.sun_heights().filter(sun => not @traced.has(sun))

// What's on the screen comes first, and then the heights that the sun is nearest to.
live next = @untraced.min_by(sun => (not is_on_screen(sun), (sun - viewpoint.sun).abs()))

task trace_next {
  run while not @has_failed
  restart on @next

  sun = @next else return

  // The device gets a rest first, for as long as nobody is waiting for this one.
  for _ in 0..8 {
    if not is_on_screen(sun) { await sleep(50ms) }
  }

  if await worker.run(() => sky.trace(sun, sky.usual_rays)) is some(done) {
    @traced[sun] = Frozen.of(done)
  } else {
    @has_failed = true
  }
}
