import test_tabs { css, wait }
import ./playing {
  aim, gap_between, lit_mixtures, mix, open_game, set_sun, shoot, take_two_photographs, text_of,
  unveil_anyway,
}

with test_tabs

// In this patch a share of columns gives 3,340, one of tumbling crystals 1,171, and one of plates
// nothing. Four bars are from 2,000 to 4,000, which is one column, or two or three tumbling shares.
test "a hint lights just the mixtures that fit the readings" {
  tab = open_game(8, 0, 2)
  expect text_of(tab, "#candidates") == "It could be any of 66 mixtures."
  shoot(tab, 0.0, 44.0)
  expect text_of(tab, "#candidates") == "3 mixtures fit the meter readings."
  expect lit_mixtures(tab).size == 66

  tab.click("Hint")
  expect lit_mixtures(tab) == [(7, 0), (8, 0), (9, 1)]
  expect text_of(tab, "#advice")
    == "The 3 leading mixtures are lit in the triangle. They differ most in the green ring."
}

test "following the hints leaves the hidden mixture, and no other" {
  tab = open_game(2, 5, 3)
  for _ in 0..6 {
    tab.click("Hint")
    if tab.count(css(".chart .hint")) == 0 { break }
    before = text_of(tab, "#candidates")
    tab.click("Take photograph")
    expect text_of(tab, "#candidates") != before and tab.count(css(".chart .hint")) == 0
  }

  expect text_of(tab, "#candidates") == "1 mixture fits the meter readings."
  expect lit_mixtures(tab) == [(2, 5)]
  expect text_of(tab, "#advice") == "Only one mixture fits every reading. It's lit in the triangle."
}

test "the first hint is the same whatever is hidden, and its ring follows the sun" {
  set_time_limit(2m)
  plates = each(0, 10)
  tab = open_game(plates, 0, 10 - plates)
  tab.click("Hint")
  expect text_of(tab, "#aim") == "22° right, 32° up"
  expect gap_between(tab, ".chart .hint", ".viewfinder") < 1.0
  ring = tab.bounding_box(css(".chart .hint"))

  set_sun(tab, 65)
  expect tab.bounding_box(css(".chart .hint")).y < ring.y - 30.0
}

test "a hint never points to a photograph that can't be taken" {
  tab = open_game(2, 5, 3)
  shoot(tab, 180.0, 70.0)
  tab.click("Hint")
  set_sun(tab, 15)
  expect tab.is_disabled("Hint") and tab.count(css(".chart .hint")) == 0

  set_sun(tab, 20)
  expect tab.count(css(".chart .hint")) == 1
  for shot in 0..5 { shoot(tab, 170.0 - 4.0 * F64(shot), 70.0) }
  tab.click("Hint")
  expect tab.count(css(".chart .hint")) == 0
  expect text_of(tab, "#advice").ends_with("Let your eyes choose.")
}

test "a hint outlasts aiming elsewhere and a reload, and is counted once" {
  set_time_limit(2m)
  tab = open_game(5, 3, 2)
  take_two_photographs(tab)
  tab.click("Hint")
  expect text_of(tab, "#aim") == "18° right, 32° up"
  aim(tab, 16.0, 20.0)
  expect text_of(tab, "#advice") == "You have this one. Aim somewhere else, or let the sun climb."
  expect tab.count(css(".chart .hint")) == 1 and lit_mixtures(tab).size == 15

  tab.reload()
  wait(100ms)
  expect text_of(tab, "#aim") == "24° right, 20° up" and tab.count(css(".chart .hint")) == 1
  expect text_of(tab, "#advice")
    == "The 15 leading mixtures are lit in the triangle. They differ most in the green ring."
  tab.click("Hint")
  expect text_of(tab, "#aim") == "18° right, 32° up"
  mix(tab, 4, 4)
  unveil_anyway(tab)
  expect text_of(tab, "#result h2") == "So very close"
  expect text_of(tab, "#score") == "9 of 10 shares right, with 2 photographs and 1 hint."
}
