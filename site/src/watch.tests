import test_tabs { css, open_tab, wait }
import ./playing { brightness, open_game, open_page, set_sun, shoot, text_of }

with test_tabs

test "a photograph shows the hidden cloud inside its border, and nothing of it outside" {
  tab = open_game(10, 0, 0)
  (arc, ring) = (brightness(tab, 0.0, 43.0), brightness(tab, 21.0, 33.0))
  expect arc > 200 and ring > 150

  // Plates make nothing above the sun, and a sundog is just below the second patch's middle.
  shoot(tab, 0.0, 42.0)
  expect brightness(tab, 0.0, 43.0) < 70 and brightness(tab, 21.0, 33.0) == ring
  across = brightness(tab, 23.0, 30.0)
  shoot(tab, -26.0, 26.0)
  expect brightness(tab, -26.0, 20.0) > 240 and brightness(tab, -23.0, 30.0) < 70
  expect across > 100 and brightness(tab, 23.0, 30.0) == across
}

test "a reload keeps the game, and comes back to the sun's latest height" {
  tab = open_page()
  shoot(tab, 0.0, 42.0)
  set_sun(tab, 35)
  shoot(tab, 0.0, 58.0)
  before = brightness(tab, 0.0, 58.0)

  tab.reload()
  wait(100ms)
  expect tab.value("Sun height") == "35" and text_of(tab, ".chart .number") == "2"
  expect brightness(tab, 0.0, 58.0) == before
}

test "two tabs share one roll of film" {
  first = open_page()
  shoot(first, 0.0, 42.0)
  second = open_page()
  shoot(second, 40.0, 42.0)
  shoot(first, 80.0, 42.0)
  wait(100ms)
  expect text_of(first, ".chart .number") == "1 | 2 | 3"
  expect text_of(second, ".chart .number") == "1 | 2 | 3"
}

test "a saved game that breaks the rules gives way to a new one" {
  tab = open_game(9, 9, 9)
  shoot(tab, 0.0, 42.0)
  expect text_of(tab, ".chart .number") == "1"
}

test "the game goes on when the browser can't save it" {
  tab = open_page()
  tab.set_storage_full(true)
  shoot(tab, 0.0, 42.0)
  shoot(tab, 40.0, 42.0)
  expect text_of(tab, ".chart .number") == "1 | 2"
}
