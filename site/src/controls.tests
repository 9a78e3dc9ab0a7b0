import test_tabs { BrowserTab, css, wait }
import ./playing { is_studying, open_touch_screen, study, text_of }
import ./saves { Save }

with test_tabs

const triangle = "#mixtures"
const shares = ".panel [aria-label='Shares']"
const sun = "[aria-label='Sun height']"

fn open_phone() -> BrowserTab {
  open_touch_screen(390, 800, save: Save { version: :second, hidden: (5, 3, 2) })
}

// Scrolls until an element is in the middle of the screen, or as near that as it'll go.
fn center(tab: BrowserTab, selector: Str) {
  tab.scroll_by(css("html"), 0.0, tab.bounding_box(css(selector)).y - 400.0)
}

// Swipes from a place that's given in parts of an element's size. Returns whether the page
// scrolled.
fn swipe(tab: BrowserTab, selector: Str, across: F64, down: F64, distance: F64) -> Bool {
  center(tab, selector)
  box = tab.bounding_box(css(selector))

  // A place in a drawing is given in the drawing's own units.
  scale = if selector == triangle { 280.0 / box.width } else { 1.0 }
  (x, y) = (across * box.width * scale, down * box.height * scale)
  tab.finger_down(css(selector), x, y)
  tab.finger_move(css(selector), x, y + distance * scale)
  tab.finger_up()
  wait(100ms)
  (tab.bounding_box(css(selector)).y - box.y) * distance > 0.0
}

// How far along the sun's slider a height is, in pixels. Its thumb is 16 wide.
fn along_sun(tab: BrowserTab, height: F64) -> F64 {
  8.0 + (tab.bounding_box(css(sun)).width - 16.0) * (height - 5.0) / 60.0
}

test "a swipe from the triangle or a slider scrolls the page, and changes nothing else" {
  set_time_limit(2m)
  distance = each(-150.0, 150.0)
  tab = open_phone()
  for (selector, across, down) in [
    (triangle, 0.05, 0.5),
    (triangle, 0.5, 0.93),
    (shares, 0.9, 0.5),
    (shares, 0.295, 0.5),
    (sun, 0.95, 0.5),
  ] {
    expect swipe(tab, selector, across, down, distance)
    expect text_of(tab, ".kinds b") == "3 | 3 | 4" and text_of(tab, "label output") == "20°"
    expect tab.value("Plates") == "3" and tab.value("Plates and columns") == "6"
    expect tab.value("Sun height") == "20"
  }

  tab.click("Take photograph")
  study(tab, 1)
  for selector in ["[aria-label='Exposure']", "#viewer [aria-label='Shares']", sun] {
    expect swipe(tab, selector, 0.95, 0.5, distance) and is_studying(tab)
    expect text_of(tab, "#stops") == "0 stops" and tab.value("Exposure") == "0"
    expect text_of(tab, ".kinds b") == "3 | 3 | 4"
  }

  tab.reload()
  expect text_of(tab, ".kinds b") == "3 | 3 | 4"
}

test "a tap picks a mixture, and a drag that starts sideways goes anywhere without scrolling" {
  tab = open_phone()
  center(tab, triangle)
  tab.finger_down(css(triangle), 140.0, 164.0)
  tab.finger_up()
  expect text_of(tab, ".kinds b") == "5 | 0 | 5"

  // The drag starts on 8/0/2.
  place = tab.bounding_box(css(triangle))
  tab.finger_down(css(triangle), 84.8, 164.0)
  tab.finger_move(css(triangle), 121.6, 164.0)
  expect text_of(tab, ".kinds b") == "6 | 0 | 4"
  tab.finger_move(css(triangle), 140.0, 164.0)
  expect text_of(tab, ".kinds b") == "5 | 0 | 5"
  tab.finger_move(css(triangle), 140.0, 12.0)
  expect text_of(tab, ".kinds b") == "0 | 10 | 0"
  tab.finger_up()
  expect text_of(tab, ".kinds b") == "0 | 10 | 0" and tab.bounding_box(css(triangle)) == place
}

test "a tap sets a slider, and so does a drag that starts sideways" {
  set_time_limit(2m)
  tab = open_phone()
  center(tab, sun)
  place = tab.bounding_box(css(sun))
  tab.finger_down(css(sun), along_sun(tab, 60.0), 12.0)
  tab.finger_up()
  expect text_of(tab, "label output") == "60°" and tab.value("Sun height") == "60"

  tab.finger_down(css(sun), along_sun(tab, 60.0), 12.0)
  tab.finger_move(css(sun), along_sun(tab, 50.0), 12.0)
  expect text_of(tab, "label output") == "50°"
  tab.finger_move(css(sun), along_sun(tab, 40.0), -150.0)
  tab.finger_up()
  expect text_of(tab, "label output") == "40°" and tab.bounding_box(css(sun)) == place

  center(tab, shares)
  width = tab.bounding_box(css(shares)).width
  tab.finger_down(css(shares), 0.88 * width, 12.0)
  tab.finger_up()
  expect text_of(tab, ".kinds b") == "3 | 6 | 1" and tab.value("Plates and columns") == "9"
  tab.finger_down(css(shares), 0.295 * width, 12.0)
  tab.finger_move(css(shares), 0.655 * width, 40.0)
  tab.finger_up()
  expect text_of(tab, ".kinds b") == "7 | 2 | 1" and tab.value("Plates") == "7"
}

test "a finger that slides sideways across the sky doesn't aim, but a tap does" {
  tab = open_phone()
  (x, y) = playing.place_of(tab, -60.0, 30.0)
  tab.finger_down(css("#dome"), x, y)
  tab.finger_move(css("#dome"), x + 120.0, y)
  tab.finger_up()
  expect text_of(tab, "#aim") == "24° right, 20° up"

  wait(1s)
  tab.finger_down(css("#dome"), x, y)
  tab.finger_up()
  expect text_of(tab, "#aim") == "60° left, 30° up"
}

test "a tap may wobble, but a swipe that's too short to scroll isn't a tap" {
  tab = open_phone()
  center(tab, shares)
  x = 0.88 * tab.bounding_box(css(shares)).width
  for (distance, mixture) in [(12.0, "3 | 3 | 4"), (4.0, "3 | 6 | 1")] {
    tab.finger_down(css(shares), x, 12.0)
    tab.finger_move(css(shares), x, 12.0 + distance)
    tab.finger_up()
    expect text_of(tab, ".kinds b") == mixture
  }
}

test "a touch whose end hasn't been heard doesn't stop the keys or the mouse" {
  tab = open_phone()
  tab.finger_down(css("h1"), 10.0, 10.0)
  tab.press_in("Plates", "right")
  expect text_of(tab, ".kinds b") == "4 | 2 | 4"
  tab.finger_up()

  center(tab, triangle)
  tab.finger_down(css(".kinds"), 10.0, 10.0)
  tab.point_at(css(triangle), 140.0, 12.0)
  tab.pointer_down()
  expect text_of(tab, ".kinds b") == "0 | 10 | 0"
}
