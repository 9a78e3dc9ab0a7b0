// The state of the light table, which is this tab's own and is never saved.
import ./watch

pub table Choice | label: Str {
  hidden         | "Hidden"
  test           | "Test"
}

// The index of the photograph that's on the table.
pub var studied: Size? = none
pub var choice = Choice.hidden

pub live photo = watch.game.photos.get(try @studied)
pub live is_open = @photo is not none

live negative = watch.negatives.get(try @studied) else none
live prints = watch.game.prints((try @negative).value)
pub live large_print = if @choice == :test { @prints?.test } else { @prints?.hidden }

pub fn open(index: Size) {
  @studied = index
  choose(:hidden)
}

pub fn close() { @studied = none }
pub fn choose(wanted: Choice) { @choice = wanted }
