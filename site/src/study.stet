// The state of the light table, which is this tab's own and is never saved.
import browser
import ./cloud { Cloud, Kind }
import ./darkroom
import ./film { Pixels, Stops }
import ./lens { WideNegative }
import ./skies
import ./watch

pub table Choice | label: Str {
  hidden         | "Hidden"
  test           | "Test"
  blink          | "Blink"
}

const blink_time = 500ms

// The index of the photograph that's on the table.
pub var studied: Size? = none
pub var choice = Choice.hidden
pub var stops: Stops = 0
pub var is_wide = false

// Whose print is on show. While it blinks, the choice doesn't say.
pub var shows_test = false

pub live photo = watch.game.photos.get(try @studied)
pub live is_open = @photo is not none

live negative = darkroom.negatives.get(try @studied) else none

// Cutting a wide negative is slow, so these steps keep it from happening whenever the test cloud
// changes. Its sky is the photograph's own, wherever the sun is now.
live sky = skies.at((try @photo).sun)

live wide_negative = if @is_wide {
  Frozen.of(WideNegative((try @sky).value, (try @photo).patch))
} else {
  none
}

live prints = if @is_wide {
  watch.game.wide_prints((try @wide_negative).value, stops: @stops)
} else {
  watch.game.prints((try @negative).value, stops: @stops)
}

pub live large_print = if @shows_test { @prints?.test } else { @prints?.hidden }

var is_motion_reduced = false
pub live choices = Choice.all.filter(choice => choice != :blink or not @is_motion_reduced)

task follow_motion_setting {
  setting = window.match_media("(prefers-reduced-motion: reduce)")
  loop {
    @is_motion_reduced = setting.matches
    if @is_motion_reduced and @choice == :blink { choose(:hidden) }
    _ = await setting.next_change()
  }
}

task blink {
  run while @is_open and @choice == :blink

  loop {
    @shows_test = not @shows_test
    await sleep(blink_time)
  }
}

pub fn small_print(kind: Kind) -> Pixels? {
  (try @negative).light.develop(Cloud.all_of(kind), stops: @stops)
}

pub fn open(index: Size) {
  (@studied, @stops, @is_wide) = (index, 0, false)
  choose(:hidden)
}

pub fn close() { @studied = none }
pub fn expose(wanted: Int) { @stops = Stops.of(wanted) else return }
pub fn set_wide(wanted: Bool) { @is_wide = wanted }

pub fn choose(wanted: Choice) {
  @choice = wanted
  if wanted != :blink { @shows_test = wanted == :test }
}
