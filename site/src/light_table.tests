import test_tabs { BrowserTab, TestColor, css, wait }
import ./playing {
  aim, gap_between, is_studying, mix, open_game, open_page, open_touch_screen,
  open_with_sundog_and_ring, open_with_three_photographs, set_sun, study, take_two_photographs,
  text_of, unveil_anyway, unveil_button,
}

with test_tabs

// The color of one of a print's own pixels, whatever size it's shown at.
fn pixel_of(tab: BrowserTab, id: Str, column: Int, row: Int, side: Int = 128) -> TestColor {
  scale = tab.bounding_box(css("#{id}")).width / F64(side)
  tab.color_at(css("#{id}"), (F64(column) + 0.5) * scale, (F64(row) + 0.5) * scale)
}

// Some pixels from all over a print. site/test/light_table.mjs compares every one.
const spot_places = [(30, 60), (64, 30), (64, 55), (80, 90), (100, 58)]

fn spots(tab: BrowserTab, id: Str) -> List<TestColor> {
  spot_places.map(((x, y)) => pixel_of(tab, id, x, y))
}

fn caption(tab: BrowserTab) -> Text { text_of(tab, "#light-table figcaption") }
fn chosen(tab: BrowserTab) -> Text { text_of(tab, "#viewer [aria-pressed=true]") }

test "the table has the album's two prints, enlarged and in one place, and costs nothing" {
  set_time_limit(2m)
  tab = open_with_sundog_and_ring()
  tab.resize(1440, 900)
  study(tab, 1)
  place = tab.bounding_box(css("#large-print"))
  expect place.width >= 400.0 and not tab.is_visible(css("#sky"))
  expect text_of(tab, "#viewer h2 small") == "Sun at 20° · 24° right, 20° up"
  expect chosen(tab) == "Hidden" and caption(tab) == "The hidden cloud"
  expect spots(tab, "large-print") == spots(tab, "hidden-1")

  tab.click("Test")
  expect chosen(tab) == "Test" and caption(tab) == "Your test cloud"
  expect tab.bounding_box(css("#large-print")) == place
  before = spots(tab, "large-print")
  expect before == spots(tab, "test-1") and before != spots(tab, "hidden-1")
  mix(tab, 0, 9)
  expect spots(tab, "large-print") == spots(tab, "test-1") and spots(tab, "test-1") != before

  tab.press("escape")
  expect not is_studying(tab) and tab.is_visible(css("#sky")) and tab.is_focused("Plates")
  expect text_of(tab, "#aim") == "toward the sun, 44° up" and text_of(tab, "#film") == "4 of 6 left"
}

test "a photograph is studied under its own sun, once that's traced, and the sun stays put" {
  set_time_limit(2m)
  tab = open_with_sundog_and_ring()
  set_sun(tab, 25)
  tab.click("Take photograph")
  tab.reload()
  expect tab.is_disabled("Study photograph 2")
  wait(100ms)
  study(tab, 2)
  expect spots(tab, "large-print") == spots(tab, "hidden-2")
  expect spots(tab, "large-print") != spots(tab, "hidden-3")
  expect tab.value("Sun height") == "25" and text_of(tab, "#aim") == "24° right, 20° up"
}

test "its button, Escape, the camera, the sun and looking back each close the table" {
  set_time_limit(2m)
  tab = open_with_sundog_and_ring()
  aim(tab, 60.0, 30.0)
  tab.click("Name the halos")
  for way in ["Back to the sky", "escape", "Take photograph", "Hint", "album", "sun"] {
    study(tab, 1)
    expect is_studying(tab) and tab.is_focused(css("#viewer"))
    match way {
      "escape" => tab.press("escape")
      "album" => tab.click(css("#hidden-2"))
      "sun" => set_sun(tab, 25)
      else => tab.click(way)
    }

    expect not is_studying(tab) and tab.is_visible(css("#sky"))
    expect tab.is_focused("Study photograph 1") == (way is "Back to the sky" | "escape")
  }

  expect text_of(tab, "#film") == "3 of 6 left" and not tab.is_checked("Name the halos")
}

test "Escape in a dialog closes the dialog, and not the table behind it" {
  set_time_limit(2m)
  tab = open_with_sundog_and_ring()
  study(tab, 1)
  tab.click("How to play")
  tab.press("escape")
  expect tab.count(css("dialog")) == 0 and is_studying(tab)
}

test "an unveiling or a new game in any tab closes the table, and another tab's other moves don't" {
  set_time_limit(2m)
  first = open_with_sundog_and_ring()
  second = open_page()
  study(first, 1)
  mix(second, 5, 3)
  second.click("Hint")
  second.click("Take photograph")
  wait(100ms)
  expect is_studying(first) and text_of(first, "#film") == "3 of 6 left"

  study(second, 2)
  second.click(unveil_button)
  wait(100ms)
  expect not is_studying(first) and not is_studying(second)

  study(first, 1)
  first.click("Half and half")
  expect not is_studying(first)
  for tab in [first, second] { study(tab, 1) }
  expect spots(first, "large-print") == spots(first, "hidden-1")
  second.click("Watch a new sky")
  expect second.is_focused(css("#sky"))

  // The table doesn't come back for the new game's first photograph.
  second.click("Take photograph")
  wait(100ms)
  expect not is_studying(first) and not is_studying(second)
}

fn expose(tab: BrowserTab, stops: Int) { tab.type("Exposure", "{stops}") }

const small_prints = ["only-plates", "only-columns", "only-tumbling"]

test "only the plates' small print has the sundog, and only the tumbling one the 22° halo" {
  set_time_limit(2m)
  tab = open_with_sundog_and_ring()
  study(tab, 1)
  expect text_of(tab, "#light-table li span") == "10 plates | 10 columns | 10 tumbling"
  expect small_prints.map(id => pixel_of(tab, id, 72, 58).g == 255) == [true, false, false]
  expect small_prints.map(id => pixel_of(tab, id, 68, 25).g > 150) == [false, false, true]

  // Each is just what the test cloud would give, if it had no other kind.
  tab.click("Test")
  expose(tab, -1)
  for index, (plates, columns) in [(10, 0), (0, 10), (0, 0)] {
    mix(tab, plates, columns)
    expect spots(tab, small_prints[index]) == spots(tab, "large-print")
  }
}

// How many of ten spots along the sundog are burnt white.
fn burnt(tab: BrowserTab) -> Int {
  List
    .filled_by(10, step => pixel_of(tab, "large-print", 68 + 3 * step, 58))
    .count(it => it.g == 255)
}

test "the exposure changes all the table's prints and no others, and starts over for each photograph" {
  set_time_limit(2m)
  tab = open_with_sundog_and_ring()
  study(tab, 1)
  album =
    (spots(tab, "hidden-1"), spots(tab, "test-1"), text_of(tab, ".album"), tab.count(css(".lit")))
  usual = burnt(tab)
  expose(tab, -2)
  expect burnt(tab) < usual and text_of(tab, "#stops") == "−2 stops"

  var darker = [0, 0, 0, 0]
  for stops in -2..=2 {
    expose(tab, stops)
    blues = ["large-print", "only-plates", "only-columns", "only-tumbling"].map(
      id => Int(pixel_of(tab, id, 30, 90).b)
    )
    for at, blue in blues {
      expect blue > darker[at]
      darker[at] = blue
    }
  }

  expect text_of(tab, "#stops") == "+2 stops"
  expect album
    == (
      spots(tab, "hidden-1"),
      spots(tab, "test-1"),
      text_of(tab, ".album"),
      tab.count(css(".lit")),
    )

  tab.click("Test")
  study(tab, 2)
  expect chosen(tab) == "Hidden"
    and tab.value("Exposure") == "0"
    and text_of(tab, "#stops") == "0 stops"
  expect spots(tab, "large-print") == spots(tab, "hidden-2")
}

// The caption and the print now, and after each half second.
fn blinks(tab: BrowserTab, is_wide: Bool = false) -> List<(Text, List<TestColor>)> {
  List.filled_by(3, _ => {
    colors = if is_wide { inside_ring(tab) + outside_ring(tab) } else { spots(tab, "large-print") }
    seen = (caption(tab), colors)
    wait(500ms)
    seen
  })
}

test "Blink swaps the print and its caption every half second, until another is chosen" {
  set_time_limit(2m)
  tab = open_with_sundog_and_ring()
  hidden = ("The hidden cloud", spots(tab, "hidden-1"))
  test = ("Your test cloud", spots(tab, "test-1"))
  study(tab, 1)
  tab.click("Blink")
  wait(450ms)
  expect chosen(tab) == "Blink" and caption(tab) == test.0
  wait(100ms)
  expect blinks(tab) == [hidden, test, hidden]

  tab.click("Hidden")
  expect blinks(tab) == [hidden, hidden, hidden]
  tab.click("Blink")
  study(tab, 2)
  expect chosen(tab) == "Hidden" and blinks(tab).all(it => it == (hidden.0, spots(tab, "hidden-2")))
}

test "with the right mixture, only the caption blinks, at every exposure" {
  set_time_limit(2m)
  tab = open_with_sundog_and_ring()
  study(tab, 1)
  tab.click("Blink")
  wait(250ms)
  mix(tab, 5, 3)
  for stops in -2..=2 {
    expose(tab, stops)
    [first, second, third] = blinks(tab) else panic("there are three")
    expect first.0 != second.0 and first.1 == second.1 and first == third
  }
}

test "reduced motion has no Blink, and stops one that's under way" {
  set_time_limit(2m)
  tab = open_with_sundog_and_ring()
  study(tab, 1)
  tab.click("Blink")
  tab.set_reduced_motion(true)
  wait(100ms)
  expect chosen(tab) == "Hidden" and blinks(tab).all(it => it.0 == "The hidden cloud")

  tab.reload()
  wait(100ms)
  study(tab, 2)
  expect text_of(tab, "#viewer .segmented button") == "Hidden | Test"
  for (choice, id) in [("Test", "test-2"), ("Hidden", "hidden-2")] {
    tab.click(choice)
    expect spots(tab, "large-print") == spots(tab, id)
  }

  tab.set_reduced_motion(false)
  wait(100ms)
  expect tab.is_visible("Blink")
}

// With "Wider" on, the large print is 256 pixels across, and the ring runs from 64 to 192.
fn wide_pixel(tab: BrowserTab, column: Int, row: Int) -> TestColor {
  pixel_of(tab, "large-print", column, row, side: 256)
}

// The same places of the photograph that `spots` reads.
fn inside_ring(tab: BrowserTab) -> List<TestColor> {
  spot_places.map(((x, y)) => wide_pixel(tab, x + 64, y + 64))
}

fn outside_ring(tab: BrowserTab) -> List<TestColor> {
  [(128, 20), (128, 55), (50, 128), (220, 128), (200, 70)].map(((x, y)) => wide_pixel(tab, x, y))
}

// Whether photograph 2 has the circumzenithal arc just above its ring, and the upper tangent arc
// just below it.
fn arcs(tab: BrowserTab) -> (Bool, Bool) {
  (wide_pixel(tab, 128, 51).g > 200, wide_pixel(tab, 128, 204).g > 200)
}

fn study_wide(tab: BrowserTab, number: Int, choice: Str) {
  study(tab, number)
  tab.click(choice)
  tab.click("Wider")
}

const two_clouds = "The hidden cloud inside the ring, test cloud outside"

test "Wider shows the arcs around a photograph in the same print, and the mixer keeps working" {
  set_time_limit(2m)
  tab = open_with_three_photographs()
  tab.resize(1440, 900)
  study(tab, 2)
  tab.click("Test")
  place = tab.bounding_box(css("#large-print"))
  expect tab.count(css("#ring")) == 0
  tab.click("Wider")
  ring = tab.bounding_box(css("#ring"))
  expect tab.bounding_box(css("#large-print")) == place
    and ring.width.is_near(place.width / 2.0, 1.5)
  expect gap_between(tab, "#ring", "#large-print") < 0.5
  expect arcs(tab) == (true, true) and inside_ring(tab) == spots(tab, "test-2")

  mix(tab, 10, 0)
  expect arcs(tab) == (true, false) and inside_ring(tab) == spots(tab, "test-2")
  tab.click("Wider")
  expect spots(tab, "large-print") == spots(tab, "test-2") and tab.count(css("#ring")) == 0
}

test "the sky around a photograph is its own sun's, and costs nothing" {
  set_time_limit(2m)
  tab = open_with_three_photographs()
  set_sun(tab, 40)
  saved = tab.stored(:local, "game")
  study_wide(tab, 1, "Test")

  // The sun and the sundog are white, and the parhelic circle between them outshines the sky.
  expect wide_pixel(tab, 34, 107).g == 255 and wide_pixel(tab, 182, 116).g == 255
  for (column, row) in [(60, 116), (96, 121), (128, 122), (156, 120)] {
    expect wide_pixel(tab, column, row).g > wide_pixel(tab, column, row + 12).g + 30
  }

  tab.press("escape")
  expect not is_studying(tab) and tab.value("Sun height") == "40"
  expect text_of(tab, "#film") == "3 of 6 left" and tab.stored(:local, "game") == saved
  expect text_of(tab, "#candidates") == "5 mixtures fit the meter readings."
}

test "the exposure brightens the sky on both sides of the ring, and leaves the ground dark" {
  set_time_limit(2m)
  tab = open_with_three_photographs()
  study_wide(tab, 3, "Test")
  for (column, row) in [(40, 47), (80, 60), (128, 63), (176, 58), (216, 47)] {
    expect wide_pixel(tab, column, row).g > wide_pixel(tab, column, row + 12).g + 30
  }

  var darker = [0, 0, 0]
  for stops in -2..=2 {
    expose(tab, stops)
    for at, (column, row) in [(128, 190), (100, 128), (30, 128)] {
      blue = wide_pixel(tab, column, row).b
      expect blue > darker[at]
      darker[at] = blue
    }

    for (column, row) in [(128, 192), (128, 250), (30, 195), (225, 195)] {
      expect wide_pixel(tab, column, row) == TestColor { a: 255 }
    }
  }
}

test "Wider keeps the blink and the exposure, and is off for the next photograph" {
  set_time_limit(2m)
  tab = open_with_three_photographs()
  mix(tab, 5, 3)
  study(tab, 1)
  expose(tab, -1)
  small = small_prints.map(id => spots(tab, id))
  tab.click("Blink")
  wait(250ms)
  tab.click("Wider")
  expect chosen(tab) == "Blink" and text_of(tab, "#stops") == "−1 stop"
  expect small_prints.map(id => spots(tab, id)) == small and caption(tab) == "Your test cloud"
  for stops in -2..=2 {
    expose(tab, stops)
    [first, second, third] = blinks(tab, is_wide: true) else panic("there are three")
    expect first.0 != second.0 and first.1 == second.1 and first == third
  }

  study(tab, 2)
  expect chosen(tab) == "Hidden" and text_of(tab, "#stops") == "0 stops"
  expect not tab.is_checked("Wider") and spots(tab, "large-print") == spots(tab, "hidden-2")
}

test "around a hidden print is the test cloud's sky until the unveiling, and then its own" {
  set_time_limit(2m)
  tab = open_with_three_photographs()
  mix(tab, 10, 0)
  study_wide(tab, 2, "Test")
  test_sky = outside_ring(tab)
  tab.click("Hidden")
  expect arcs(tab) == (true, false) and outside_ring(tab) == test_sky
  expect inside_ring(tab) == spots(tab, "hidden-2") and caption(tab) == two_clouds

  unveil_anyway(tab)
  wait(100ms)
  study(tab, 2)
  tab.click("Wider")
  expect arcs(tab) == (true, true) and inside_ring(tab) == spots(tab, "hidden-2")
  expect caption(tab) == "The hidden cloud"
  tab.click(css("#viewer button", text: "Test"))
  expect arcs(tab) == (true, false) and outside_ring(tab) == test_sky
}

test "a question about unveiling that's declined leaves the table as it was" {
  set_time_limit(2m)
  tab = open_game(5, 3, 2)
  take_two_photographs(tab)
  study_wide(tab, 1, "Test")
  expose(tab, -1)
  tab.click(unveil_button)
  expect tab.is_visible("The meters disagree in 1 photograph. Your test cloud will be your answer.")
  tab.click("Keep looking")
  expect is_studying(tab) and chosen(tab) == "Test" and tab.count(css("#ring")) == 1
  expect text_of(tab, "#stops") == "−1 stop" and text_of(tab, "#film") == "4 of 6 left"
}

test "Wider is one tab's own, and a reload forgets it" {
  set_time_limit(2m)
  first = open_with_three_photographs()
  second = open_page()
  study(second, 2)
  study_wide(first, 2, "Test")
  mix(second, 10, 0)
  wait(100ms)
  expect first.is_checked("Wider")
    and arcs(first) == (true, false)
    and not second.is_checked("Wider")
  first.reload()
  wait(100ms)
  study(first, 2)
  expect not first.is_checked("Wider")
}

// The page scrolls by whole pixels, so an edge is taken to the nearest one.
fn is_in_sight(tab: BrowserTab, selector: Str, width: Int, height: Int) -> Bool {
  box = tab.bounding_box(css(selector))
  0.0 <= box.x.round() < (box.x + box.width).round() <= F64(width)
    and 0.0 <= box.y.round() < (box.y + box.height).round() <= F64(height)
}

const on_one_screen = [
  "#large-print", "#viewer figcaption", "#viewer .segmented", ".choices label", "#viewer .divider",
]

test "on a phone, the print, its choices and a shares slider are in sight together" {
  set_time_limit(2m)
  tab = open_with_sundog_and_ring()
  tab.resize(390, 800)
  study(tab, 2)
  expect on_one_screen.all(part => is_in_sight(tab, part, 390, 800))
  expect tab.bounding_box(css("#large-print")).width >= 300.0
  expect text_of(tab, "#viewer .segmented button") == "Hidden | Test | Blink"

  tab.click("Test")
  before = spots(tab, "large-print")
  tab.type(css("#viewer [aria-label='Plates']"), "0")
  expect text_of(tab, ".near-mixer small") == "0 plates, 6 columns, 4 tumbling"
  expect text_of(tab, ".kinds b") == "0 | 6 | 4" and spots(tab, "large-print") != before
  expect on_one_screen.all(part => is_in_sight(tab, part, 390, 800))

  tab.click("Back to the sky")
  expect is_in_sight(tab, "#dome", 390, 800)
  study(tab, 2)
  unveil_anyway(tab)
  wait(100ms)
  expect is_in_sight(tab, "#dome", 390, 800)
  study(tab, 2)
  expect tab.count(css(".divider")) == 0 and is_in_sight(tab, "#large-print", 390, 800)
}

test "on a phone, the shares slider changes a wide print on both sides of its ring" {
  set_time_limit(2m)
  tab = open_with_three_photographs()
  tab.resize(390, 800)
  study_wide(tab, 2, "Test")
  expect on_one_screen.all(part => is_in_sight(tab, part, 390, 800))
  expect tab.bounding_box(css("#large-print")).width >= 300.0

  (inside, outside) = (inside_ring(tab), outside_ring(tab))
  tab.type(css("#viewer [aria-label='Plates']"), "0")
  expect inside_ring(tab) != inside and outside_ring(tab) != outside
}

test "phones of other sizes, upright or on their sides, have all that in sight too" {
  set_time_limit(2m)
  open_with_sundog_and_ring().close()

  // A touch screen gets larger buttons.
  tab = open_touch_screen(320, 568)
  var spoiled = List<(Int, Int)>()
  for (short, long) in [(320, 568), (360, 640), (375, 667), (390, 844), (430, 932)] {
    for (width, height) in [(short, long), (long, short)] {
      tab.resize(width, height)
      study(tab, 2)
      places = on_one_screen.map(part => tab.bounding_box(css(part)))

      // The longer caption mustn't move anything, since it comes and goes in a blink.
      tab.click("Wider")
      fits = on_one_screen.all(part => is_in_sight(tab, part, width, height))
        and on_one_screen.map(part => tab.bounding_box(css(part))) == places
      pairs = tab.bounding_boxes(css(".ways"))
      is_crowded = [0, 1].any(at => pairs[at].x + pairs[at].width > pairs[at + 1].x)
      if not fits or is_crowded or tab.overflows_horizontally(css("html")) {
        spoiled.push((width, height))
      }
    }
  }

  expect spoiled == []
}

test "nothing that's clicked or typed at random breaks the table or its notes" {
  set_time_limit(3m)
  tab = open_with_sundog_and_ring()
  study(tab, 1)
  for button in ["More plates", "Fewer columns", "Blink", "Wider"] { tab.click(button) }
  tab.run_random_steps(25)
}
