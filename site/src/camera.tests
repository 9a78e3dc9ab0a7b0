import test_tabs { BrowserTab, css, open_tab, wait }
import ./playing {
  aim, gap_between, open_game, open_page, place_of, set_sun, shoot, text_of, unveil_button,
}

with test_tabs

test "the frame goes where the sky is clicked, and follows a drag until it's let go" {
  tab = open_page()
  aim(tab, -60.0, 30.0)
  expect text_of(tab, "#aim") == "60° left, 30° up"

  (x, y) = place_of(tab, 100.0, 50.0)
  tab.pointer_down()
  tab.point_at(css("#dome"), x, y)
  expect text_of(tab, "#aim") == "100° right, 50° up"

  tab.pointer_up()
  tab.point_at(css("#dome"), 200.0, 200.0)
  expect text_of(tab, "#aim") == "100° right, 50° up"

  (frame, sky) = (tab.bounding_box(css(".viewfinder")), tab.bounding_box(css("#dome")))
  expect (frame.x + frame.width / 2.0 - sky.x).is_near(x, 6.0)
  expect (frame.y + frame.height / 2.0 - sky.y).is_near(y, 6.0)
}

test "the arrow keys aim, and Enter twice spends only one exposure" {
  tab = open_page()
  tab.focus(css(".dome"))
  for key in ["left", "left", "right", "up", "up", "up", "down", "enter", "enter"] {
    tab.press(key)
  }

  expect text_of(tab, "#aim") == "22° right, 24° up"
  expect text_of(tab, ".chart .number") == "1" and tab.is_disabled("Take photograph")
  expect text_of(tab, "#advice") == "You have this one. Aim somewhere else, or let the sun climb."
}

test "turning the camera while it points straight up doesn't make a new photograph" {
  tab = open_page()
  aim(tab, 0.0, 86.0)
  for key in ["up", "up", "enter", "right", "enter"] { tab.press(key) }
  expect text_of(tab, "#aim") == "2° right, 90° up" and tab.is_disabled("Take photograph")
  expect text_of(tab, "#film") == "5 of 6 left"

  for key in ["down", "enter"] { tab.press(key) }
  expect text_of(tab, "#film") == "4 of 6 left"
}

test "there's no photograph until the sky is traced" {
  tab = open_tab("/")
  tab.press_in(css(".dome"), "enter")
  expect tab.is_disabled("Take photograph")
  wait(100ms)
  expect tab.count(css(".border")) == 0 and not tab.is_disabled("Take photograph")
}

test "a lower sun can be looked at but not photographed, and each height has its own photographs" {
  tab = open_page()
  shoot(tab, 0.0, 42.0)
  set_sun(tab, 30)
  shoot(tab, 0.0, 52.0)
  expect gap_between(tab, ".border", ".viewfinder") < 1.0
  expect text_of(tab, ".chart .number") == "2"

  set_sun(tab, 20)
  expect text_of(tab, ".chart .number") == "1" and tab.is_disabled("Take photograph")
  expect text_of(tab, "#advice") == "You're looking back. The sun has already climbed to 30°."
}

test "the film runs out after six photographs" {
  tab = open_page()
  for shot in 0..6 { shoot(tab, F64(shot) * 20.0, 30.0) }
  aim(tab, -40.0, 30.0)
  tab.press("enter")
  expect text_of(tab, ".chart .number") == "1 | 2 | 3 | 4 | 5 | 6"
  expect tab.is_disabled("Take photograph")
}

const usual_advice = "Click the sky to aim. After a photograph, the sun can only stay or climb."

fn warning(number: Int) -> Text {
  "This mirrors photograph {number}. Halos are the same on both sides of the sun, so it would show nothing new."
}

fn outlines(tab: BrowserTab) -> Int { tab.count(css(".mirror")) }

test "a photograph's mirror image is outlined, is warned of, ahead of a hint, and can still be taken" {
  set_time_limit(2m)
  tab = open_game(5, 3, 2)
  shoot(tab, 24.0, 20.0)
  aim(tab, -24.0, 20.0)
  expect text_of(tab, "#advice") == warning(1) and not tab.is_disabled("Take photograph")
  expect outlines(tab) == 1 and gap_between(tab, ".mirror", ".viewfinder") < 1.0
  outline = tab.bounding_box(css(".mirror"))
  expect outline.width.is_near(tab.bounding_box(css(".border")).width, 1.0)
  aim(tab, -26.0, 20.0)
  expect text_of(tab, "#advice") == usual_advice and tab.bounding_box(css(".mirror")) == outline

  set_sun(tab, 25)
  aim(tab, -24.0, 20.0)
  expect text_of(tab, "#advice") == usual_advice and outlines(tab) == 0
  set_sun(tab, 20)
  expect text_of(tab, "#advice") == warning(1) and outlines(tab) == 1

  tab.click("Hint")
  expect gap_between(tab, ".chart .hint", ".viewfinder") < 1.0
  expect text_of(tab, "#advice")
    == "The 36 leading mixtures are lit in the triangle. They differ most in the green ring."
  aim(tab, -24.0, 20.0)
  expect text_of(tab, "#advice") == warning(1) and tab.count(css(".chart .hint")) == 1

  tab.click("Take photograph")
  expect text_of(tab, "#film") == "4 of 6 left"
  expect text_of(tab, "#candidates") == "36 mixtures fit the meter readings."
  expect text_of(tab, "#advice").starts_with("You have this one.") and outlines(tab) == 0
}

test "toward the sun, opposite it and overhead, a patch is its own mirror image" {
  set_time_limit(2m)
  tab = open_game(5, 3, 2)
  for (bearing, height) in [(0.0, 44.0), (180.0, 20.0), (0.0, 90.0)] {
    shoot(tab, bearing, height)
    expect text_of(tab, "#advice").starts_with("You have this one.")
    expect tab.is_disabled("Take photograph") and outlines(tab) == 0
  }

  expect text_of(tab, "#aim").ends_with("90° up") and text_of(tab, "#film") == "3 of 6 left"
}

test "looking back, there's an outline but no warning, and unveiling takes the outlines away" {
  set_time_limit(2m)
  tab = open_game(5, 3, 2)
  shoot(tab, 24.0, 20.0)
  set_sun(tab, 30)
  shoot(tab, 0.0, 52.0)
  set_sun(tab, 20)
  aim(tab, -24.0, 20.0)
  expect text_of(tab, "#advice") == "You're looking back. The sun has already climbed to 30°."
  expect outlines(tab) == 1

  tab.click(unveil_button)
  expect outlines(tab) == 0 and tab.count(css(".border")) == 1
}

test "the warning counts the whole roll, and waits until the shutter would work" {
  set_time_limit(2m)
  tab = open_game(5, 3, 2)
  shoot(tab, -24.0, 20.0)
  set_sun(tab, 25)
  shoot(tab, -24.0, 20.0)
  tab.reload()
  expect tab.is_disabled("Take photograph") and text_of(tab, "#advice") == usual_advice
  wait(100ms)
  expect text_of(tab, "#advice") == warning(2)

  for shot in 0..4 { shoot(tab, F64(shot) * 20.0, 50.0) }
  aim(tab, 24.0, 20.0)
  expect text_of(tab, "#advice").starts_with("That's all six.") and outlines(tab) == 4
}

test "the warning doesn't make the controls below it jump" {
  set_time_limit(2m)
  tab = open_game(5, 3, 2)
  tab.resize(1280, 800)
  shoot(tab, 24.0, 20.0)
  before = tab.bounding_box(css("#advice")).height
  aim(tab, -24.0, 20.0)
  expect text_of(tab, "#advice") == warning(1)
  expect tab.bounding_box(css("#advice")).height.is_near(before, 0.5)
}
