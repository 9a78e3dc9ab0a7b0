test "a note reads as a sentence" {
  expect Note { kind: :plates, way: :more, than: 3 }.describe() == "More than 3 plates"
  expect Note { kind: :columns, way: :fewer, than: 1 }.describe() == "Fewer than 1 column"
  expect Note { kind: :tumbling, way: :fewer, than: 4 }.describe() == "Fewer than 4 tumbling"
}

test "a note rules out the test cloud that it was made from, but never every cloud" {
  clouds = cloud.all_clouds()
  (kind, way) = (each(Kind.all), each(Way.all))
  for mixture in clouds {
    note = Note.comparing(kind, way, mixture) else continue
    expect not note.fits(mixture) and clouds.any(other => note.fits(other))
  }
}
