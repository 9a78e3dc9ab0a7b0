// The state of the light table, which is this tab's own and is never saved.
import ./cloud { Cloud, Kind }
import ./film { Pixels, Stops }
import ./watch

pub table Choice | label: Str {
  hidden         | "Hidden"
  test           | "Test"
}

// The index of the photograph that's on the table.
pub var studied: Size? = none
pub var choice = Choice.hidden
pub var stops: Stops = 0

pub live photo = watch.game.photos.get(try @studied)
pub live is_open = @photo is not none

live negative = watch.negatives.get(try @studied) else none
live prints = watch.game.prints((try @negative).value, stops: @stops)
pub live large_print = if @choice == :test { @prints?.test } else { @prints?.hidden }

pub fn small_print(kind: Kind) -> Pixels? {
  (try @negative).light.develop(Cloud.all_of(kind), stops: @stops)
}

pub fn open(index: Size) {
  (@studied, @stops) = (index, 0)
  choose(:hidden)
}

pub fn close() { @studied = none }
pub fn expose(wanted: Int) { @stops = Stops.of(wanted) else return }
pub fn choose(wanted: Choice) { @choice = wanted }
