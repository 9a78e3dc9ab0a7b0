// The parts' tests share these.
const secret = Cloud { plates: 6, columns: 1, tumbling: 3 }
const plates_only = Glow { plates: 200, columns: 0, tumbling: 0 }

fn at(bearing: Int) -> Patch { Patch { bearing, height: 20 } }

fn more_plates(than: Int) -> Note { Note { kind: :plates, way: :more, than } }
const few_plates = Note { kind: :plates, way: :fewer, than: 8 }

// Each cloud is due 1,000 times, with a standard deviation of 31.
test "each of the 66 clouds is hidden about as often as any other" {
  var counts = Map<Cloud, Int>()
  for _ in 0..66_000 { counts.get_or_insert(Game.drawn().hidden, 0) += 1 }
  expect counts.size == 66 and counts.all((_, count) => 850 < count < 1150)
}
