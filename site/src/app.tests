import test_tabs { BrowserTab, css, open_tab, wait }
import ./playing {
  brightness, mix, open_game, open_page, open_touch_screen, place_of, set_sun, text_of,
  unveil_anyway, unveil_button,
}

with test_tabs

test "the first game in README.md plays as it's told" {
  set_time_limit(2m)
  tab = open_game(1, 7, 2)
  tab.click("Hint")
  expect text_of(tab, "#aim") == "22° right, 32° up"
  tab.click("Take photograph")
  expect text_of(tab, "#film") == "5 of 6 left" and text_of(tab, ".verdict") == "Test is too bright"
  expect tab.name_of(css(".meter:nth-child(2)")) == "Hidden: 4 of 8 bars"
  expect tab.name_of(css(".meter:nth-child(3)")) == "Test: 5 of 8 bars"
  mix(tab, 2, 6)
  expect text_of(tab, ".verdict") == "Meters agree"
  tab.click(unveil_button)
  expect text_of(tab, "#score") == "9 of 10 shares right, with 1 photograph and 1 hint."
}

test "the page says that it's tracing until the sky is ready" {
  tab = open_tab("/")
  expect tab.is_visible("Tracing light with the sun at 20°…")
  wait(100ms)
  expect not tab.is_visible("Tracing light with the sun at 20°…")
}

test "the tracer cuts its rest short when the sun is moved to the height that it'll do next" {
  tab = open_page()
  set_sun(tab, 15)
  expect tab.value("Sun height") == "15" and tab.count(css(".progress")) == 0
}

test "the sun and both sundogs are drawn, and climb together" {
  tab = open_page()
  expect brightness(tab, 0.0, 20.0) == 255 and brightness(tab, 0.0, 32.0) < 100
  expect brightness(tab, -25.5, 20.0) > 240 and brightness(tab, 25.5, 20.0) > 240

  set_sun(tab, 40)
  expect brightness(tab, 0.0, 40.0) == 255 and brightness(tab, 37.5, 40.0) > 240
  expect brightness(tab, 25.5, 20.0) < 180
}

test "the names follow the sun and the test cloud, and never give the hidden cloud away" {
  tab = open_game(10, 0, 0)
  mix(tab, 0, 10)
  expect text_of(tab, ".name") == "upper tangent arc | infralateral arc"
  mix(tab, 0, 0)
  expect text_of(tab, ".name") == "22° halo | 46° halo"
  tab.click("Name the halos")
  expect tab.count(css(".name")) == 0

  tab.click("Name the halos")
  set_sun(tab, 65)
  unveil_anyway(tab)
  expect text_of(tab, ".name") == "parhelic circle | circumhorizontal arc"
  tab.click("Half and half")
  expect text_of(tab, ".name") == "46° halo | parhelic circle | circumhorizontal arc"
  tab.click("Test")
  expect text_of(tab, ".name") == "46° halo"
}

test "the page fits a phone and a tablet, and a finger aims only as it's lifted" {
  tab = open_touch_screen(each(360, 800), 700)
  (x, y) = place_of(tab, -60.0, 30.0)
  tab.finger_down(css("#dome"), x, y)
  expect text_of(tab, "#aim") == "24° right, 20° up"
  tab.finger_up()
  expect text_of(tab, "#aim") == "60° left, 30° up"

  tab.click("Take photograph")
  expect not tab.overflows_horizontally(css("html"))
}

// Whether the dome's disc reaches any of the captions, or the switch below it.
fn dome_covers_words(tab: BrowserTab) -> Bool {
  dome = tab.bounding_box(css("#dome"))
  radius = dome.width / 2.0
  (x, y) = (dome.x + radius, dome.y + radius)
  tab.bounding_boxes(css(".captions b, .captions small, .names")).any(box => {
    (x - x.clamp(box.x, box.x + box.width)).hypot(y - y.clamp(box.y, box.y + box.height)) < radius
  })
}

test "the dome leaves its captions clear on a phone that's on its side" {
  tab = open_page()
  tab.click("Take photograph")
  tab.resize(844, 390)
  expect not dome_covers_words(tab)
}

// The widths take in both sides of each change of layout.
test "in a window of any shape, the dome leaves its captions clear and nothing spills sideways" {
  set_time_limit(2m)
  tab = open_page()
  tab.click("Take photograph")
  var spoiled = List<(Int, Int)>()
  for width in [320, 568, 736, 737, 768, 932, 1120, 1121, 1440, 2560] {
    for height in [300, 360, 430, 520, 700, 1440] {
      tab.resize(width, height)
      if dome_covers_words(tab) or tab.overflows_horizontally(css("html")) {
        spoiled.push((width, height))
      }
    }
  }

  expect spoiled == []
}

test "the instructions open, and close by their button or by Escape" {
  tab = open_page()
  tab.click("How to play")
  expect text_of(tab, "dialog ul b") == "Flat plates | Level columns | Tumbling crystals"
  expect tab.has_text(css("dialog"), "The two sides of the sun are alike")
  expect tab.has_text(css("dialog"), "Turn on “Wider”")
  expect text_of(tab, "dialog ol b") == "Photograph. | Mix. | Study. | Note. | Unveil."
  tab.click("Back to the sky")
  expect tab.count(css("dialog")) == 0
  tab.click("How to play")
  tab.press("escape")
  expect tab.count(css("dialog")) == 0
}

test "on a phone, the instructions open at their top" {
  tab = open_page()
  tab.resize(390, 800)
  tab.click("How to play")
  expect tab.bounding_box(css("dialog h2")).y > tab.bounding_box(css("dialog")).y
}

test "nothing that's clicked or typed at random breaks the page" {
  set_time_limit(3m)
  open_page().run_random_steps(40)
}
