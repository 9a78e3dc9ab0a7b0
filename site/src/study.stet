// The state of the light table, which is this tab's own and is never saved.
import browser
import ./cloud { Cloud, Kind }
import ./film { Pixels, Stops }
import ./watch

pub table Choice | label: Str {
  hidden         | "Hidden"
  test           | "Test"
  blink          | "Blink"
}

const blink_time = 500ms

// The index of the photograph that's on the table.
pub var studied: Size? = none
pub var choice = Choice.hidden
pub var stops: Stops = 0

// Whose print is on show. While it blinks, the choice doesn't say.
pub var shows_test = false

pub live photo = watch.game.photos.get(try @studied)
pub live is_open = @photo is not none

live negative = watch.negatives.get(try @studied) else none
live prints = watch.game.prints((try @negative).value, stops: @stops)
pub live large_print = if @shows_test { @prints?.test } else { @prints?.hidden }

var is_motion_reduced = false
pub live choices = Choice.all.filter(choice => choice != :blink or not @is_motion_reduced)

task follow_motion_setting {
  setting = window.match_media("(prefers-reduced-motion: reduce)")
  loop {
    @is_motion_reduced = setting.matches
    if @is_motion_reduced and @choice == :blink { choose(:hidden) }
    _ = await setting.next_change()
  }
}

task blink {
  run while @is_open and @choice == :blink

  loop {
    @shows_test = not @shows_test
    await sleep(blink_time)
  }
}

pub fn small_print(kind: Kind) -> Pixels? {
  (try @negative).light.develop(Cloud.all_of(kind), stops: @stops)
}

pub fn open(index: Size) {
  (@studied, @stops) = (index, 0)
  choose(:hidden)
}

pub fn close() { @studied = none }
pub fn expose(wanted: Int) { @stops = Stops.of(wanted) else return }

pub fn choose(wanted: Choice) {
  @choice = wanted
  if wanted != :blink { @shows_test = wanted == :test }
}
