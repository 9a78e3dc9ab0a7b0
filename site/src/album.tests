import test_tabs { BrowserTab, TestColor, css, wait }
import ./playing { mix, open_game, set_sun, shoot, take_two_photographs, text_of, unveil_anyway }

with test_tabs

// The colors down the middle of a print.
fn stripe(tab: BrowserTab, id: Str) -> List<Int> {
  size = tab.bounding_box(css("#{id}")).width
  List.filled_by(9, step => tab.color_at(css("#{id}"), size / 2.0, size * F64(step + 1) / 10.0).g)
}

fn bars(tab: BrowserTab, number: Int) -> (Int, Int) {
  row = ".album li:nth-child({number})"
  (
    tab.count(css("{row} .meter:nth-child(2) .lit")),
    tab.count(css("{row} .meter:nth-child(3) .lit")),
  )
}

test "the two prints differ until the test cloud is right, and then are exactly alike" {
  tab = open_game(1, 7, 2)
  expect text_of(tab, "#film") == "6 of 6 left" and tab.count(css(".unused")) == 6
  shoot(tab, 0.0, 42.0)
  expect text_of(tab, "#film") == "5 of 6 left" and tab.count(css(".unused")) == 5

  // The arc is just above the middle, and the dark inside of the ring is below it.
  hidden = stripe(tab, "hidden-1")
  expect hidden[3] > 200 and hidden[6] < 80 and stripe(tab, "test-1")[3] < hidden[3]

  mix(tab, 2, 6)
  expect stripe(tab, "test-1") != hidden
  mix(tab, 1, 7)
  expect stripe(tab, "test-1") == hidden and stripe(tab, "hidden-1") == hidden
}

// In this patch a share of columns gives 3,340, one of tumbling crystals 1,171, and one of plates
// nothing. So the hidden cloud gives 25,722, and the first test cloud 14,704.
test "the meters give each cloud's reading, and say which way the test cloud is out" {
  tab = open_game(1, 7, 2)
  shoot(tab, 0.0, 44.0)
  expect bars(tab, 1) == (7, 6) and text_of(tab, ".verdict") == "Test is too dim"
  mix(tab, 0, 10)
  expect bars(tab, 1) == (7, 8) and text_of(tab, ".verdict") == "Test is too bright"
  mix(tab, 4, 6)
  expect bars(tab, 1) == (7, 7) and text_of(tab, ".verdict") == "Meters agree"
}

test "each print and each meter is under its own cloud's name" {
  tab = open_game(1, 7, 2)
  shoot(tab, 0.0, 44.0)
  expect text_of(tab, ".meter small") == "Hidden | Test"
  expect tab.name_of(css(".meter:nth-child(2)")) == "Hidden: 7 of 8 bars"
  expect tab.name_of(css(".meter:nth-child(3)")) == "Test: 6 of 8 bars"
  for (heading, id) in [("Hidden", "hidden-1"), ("Test", "test-1")] {
    above = tab.bounding_box(css(".headings span", text: heading))
    expect above.x.is_near(tab.bounding_box(css("#{id}")).x, 2.0)
  }
}

test "an earlier photograph is developed again after a reload, and leads back to its sky" {
  set_time_limit(2m)
  tab = open_game(1, 7, 2)
  shoot(tab, 0.0, 42.0)
  first = stripe(tab, "hidden-1")
  set_sun(tab, 50)
  shoot(tab, -90.0, 50.0)
  expect text_of(tab, ".when") == "Sun at 20° | Sun at 50°"

  tab.reload()
  wait(100ms)
  expect stripe(tab, "hidden-1") == first and stripe(tab, "hidden-2") != first
  tab.click(css("#hidden-1"))
  expect tab.value("Sun height") == "20" and text_of(tab, "#aim") == "toward the sun, 42° up"
}

test "a game that ends with no photograph says so, and the next one waits for its first again" {
  set_time_limit(2m)
  tab = open_game(5, 3, 2)
  words = ".unused small, #candidates"
  unveil_anyway(tab)
  expect text_of(tab, words) == "No photographs were taken."
  tab.click("Watch a new sky")
  expect text_of(tab, words)
    == "Your first photograph will show here, beside your test cloud. | It could be any of 66 mixtures."

  tab.close()
  other = open_game(5, 3, 2)
  take_two_photographs(other)
  unveil_anyway(other)
  expect text_of(other, words) == "15 mixtures fit the meter readings."
}
