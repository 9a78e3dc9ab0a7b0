import test_tabs { css, open_tab, wait }
import ./playing { aim, gap_between, open_page, place_of, set_sun, shoot, text_of }

with test_tabs

test "the frame goes where the sky is clicked, and follows a drag until it's let go" {
  tab = open_page()
  aim(tab, -60.0, 30.0)
  expect text_of(tab, "#aim") == "60° left, 30° up"

  (x, y) = place_of(tab, 100.0, 50.0)
  tab.pointer_down()
  tab.point_at(css("#dome"), x, y)
  expect text_of(tab, "#aim") == "100° right, 50° up"

  tab.pointer_up()
  tab.point_at(css("#dome"), 200.0, 200.0)
  expect text_of(tab, "#aim") == "100° right, 50° up"

  (frame, sky) = (tab.bounding_box(css(".viewfinder")), tab.bounding_box(css("#dome")))
  expect (frame.x + frame.width / 2.0 - sky.x).is_near(x, 6.0)
  expect (frame.y + frame.height / 2.0 - sky.y).is_near(y, 6.0)
}

test "the arrow keys aim, and Enter twice spends only one exposure" {
  tab = open_page()
  tab.focus(css(".dome"))
  for key in ["left", "left", "right", "up", "up", "up", "down", "enter", "enter"] {
    tab.press(key)
  }

  expect text_of(tab, "#aim") == "22° right, 24° up"
  expect text_of(tab, ".chart .number") == "1" and tab.is_disabled("Take photograph")
  expect text_of(tab, "#advice") == "You have this one. Aim somewhere else, or let the sun climb."
}

test "turning the camera while it points straight up doesn't make a new photograph" {
  tab = open_page()
  aim(tab, 0.0, 86.0)
  for key in ["up", "up", "enter", "right", "enter"] { tab.press(key) }
  expect text_of(tab, "#aim") == "2° right, 90° up" and tab.is_disabled("Take photograph")
  expect text_of(tab, "#film") == "5 of 6 left"

  for key in ["down", "enter"] { tab.press(key) }
  expect text_of(tab, "#film") == "4 of 6 left"
}

test "there's no photograph until the sky is traced" {
  tab = open_tab("/")
  tab.press_in(css(".dome"), "enter")
  expect tab.is_disabled("Take photograph")
  wait(100ms)
  expect tab.count(css(".border")) == 0 and not tab.is_disabled("Take photograph")
}

test "a lower sun can be looked at but not photographed, and each height has its own photographs" {
  tab = open_page()
  shoot(tab, 0.0, 42.0)
  set_sun(tab, 30)
  shoot(tab, 0.0, 52.0)
  expect gap_between(tab, ".border", ".viewfinder") < 1.0
  expect text_of(tab, ".chart .number") == "2"

  set_sun(tab, 20)
  expect text_of(tab, ".chart .number") == "1" and tab.is_disabled("Take photograph")
  expect text_of(tab, "#advice") == "You're looking back. The sun has already climbed to 30°."
}

test "the film runs out after six photographs" {
  tab = open_page()
  for shot in 0..6 { shoot(tab, F64(shot) * 20.0, 30.0) }
  aim(tab, -40.0, 30.0)
  tab.press("enter")
  expect text_of(tab, ".chart .number") == "1 | 2 | 3 | 4 | 5 | 6"
  expect tab.is_disabled("Take photograph")
}
