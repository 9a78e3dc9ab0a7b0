import test_tabs { BrowserTab, css }
import ./playing { brightness, gap_between, open_page, text_of }

with test_tabs

fn crystals(tab: BrowserTab) -> List<Int> {
  [
    tab.count(css(".shares .kind-plates")),
    tab.count(css(".shares .kind-columns")),
    tab.count(css(".shares .kind-tumbling")),
  ]
}

// Presses the triangle, at a place that's given in the drawing's own units.
fn press_triangle(tab: BrowserTab, x: F64, y: F64) {
  scale = tab.bounding_box(css("#mixtures")).width / 280.0
  tab.point_at(css("#mixtures"), x * scale, y * scale)
  tab.pointer_down()
}

test "the two thumbs divide the ten shares, and can't cross" {
  tab = open_page()
  tab.type("Plates", "1")
  tab.type("Plates and columns", "8")
  expect text_of(tab, ".kinds b") == "1 | 7 | 2" and crystals(tab) == [1, 7, 2]

  tab.focus("Plates")
  for _ in 0..10 { tab.press("right") }
  expect text_of(tab, ".kinds b") == "8 | 0 | 2" and crystals(tab) == [8, 0, 2]
}

test "the triangle picks a mixture, and the thumbs follow it" {
  tab = open_page()

  // This is 5 tenths of the way from the plates' corner to the tumbling one, and then 2 up.
  press_triangle(tab, 158.0, 134.0)
  tab.pointer_up()
  expect text_of(tab, ".kinds b") == "3 | 2 | 5"
  expect tab.value("Plates") == "3" and tab.value("Plates and columns") == "5"
  expect gap_between(tab, ".chosen", ".dot[cx='158.4'][cy='133.6']") < 1.0

  tab.point_at(css("#mixtures"), 140.0, 12.0)
  expect text_of(tab, ".kinds b") == "3 | 2 | 5"
}

test "each corner's sky has that kind's halo, and not the others'" {
  tab = open_page()
  for (x, y, halos) in [
    (48.0, 164.0, [true, false, false]),
    (140.0, 12.0, [false, true, false]),
    (232.0, 164.0, [false, false, true]),
  ] {
    press_triangle(tab, x, y)
    tab.pointer_up()
    seen = [
      brightness(tab, 120.0, 20.0) > 220,
      brightness(tab, 20.0, 43.0) > 190,
      brightness(tab, 22.5, 12.0) > 190,
    ]
    expect seen == halos
  }
}
