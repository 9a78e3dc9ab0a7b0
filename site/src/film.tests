// Two pixels. Each kind has a color of its own in the first, and the second is very bright.
fn sample() -> Light {
  Light {
    clear: [5, 6, 7, 65535, 0, 0],
    plates: [100, 0, 0, 65535, 65535, 0],
    columns: [0, 200, 0, 0, 0, 0],
    tumbling: [0, 0, 300, 0, 0, 0],
  }
}

test "each share adds its own light to the clear sky's" {
  expect sample().develop(Cloud.cut_at(2, 5))
    == [tone(205), tone(606), tone(1507), 255, 255, 255, 0, 255]
}

test "the film goes from black to white, and more light never looks darker" {
  expect tone(0) == 0 and tone(white) == 255
  for level in 0..white { expect tone(level) <= tone(level + 1) }
}

test "each stop doubles the light, the clear sky's included" {
  (stops, red) = each((-2, 51), (-1, 102), (0, 205), (1, 410), (2, 820))
  expect sample().develop(Cloud.cut_at(2, 5), stops: stops)[0] == tone(red)
}

test "a lower exposure tells apart two lights that both burn the film" {
  red = [1, 2].map(plates => sample().develop(Cloud.cut_at(plates, 5), stops: -2)[4])
  expect red == [tone(32_767), tone(49_151)] and red[0] < red[1] < 255
}
