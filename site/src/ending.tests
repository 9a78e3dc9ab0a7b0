import json
import test_tabs { BrowserTab, css, wait }
import ./game { Game }
import ./meter { Glow }
import ./patch { Patch }
import ./playing {
  brightness, hidden_recipe, mix, open_game, open_page, set_sun, shoot, text_of, unveil_anyway,
  unveil_button,
}

with test_tabs

test "the right answer wins, and its sky is the hidden one" {
  tab = open_game(1, 7, 2)
  tab.click("Hint")
  tab.click("Hint")
  tab.click("Take photograph")
  shoot(tab, 0.0, 44.0)
  mix(tab, 1, 7)
  expect tab.count(css("#unveiled")) == 0

  tab.click(unveil_button)
  expect text_of(tab, "#result h2") == "You read it exactly" and tab.is_focused(css("#result"))
  expect text_of(tab, "#score") == "10 of 10 shares right, with 2 photographs and 1 hint."
  for (bearing, height) in [(0.0, 43.0), (-25.0, 20.0), (120.0, 20.0), (0.0, 66.0)] {
    expect brightness(tab, bearing, height, canvas: "#unveiled") == brightness(tab, bearing, height)
  }
}

test "an answer that a meter contradicts is asked about first, and can be taken back" {
  tab = open_game(10, 0, 0)
  shoot(tab, 0.0, 44.0)
  tab.click(unveil_button)
  expect tab.is_visible("The meters disagree in 1 photograph. Your test cloud will be your answer.")
  tab.click("Keep looking")
  expect tab.count(css("#result")) == 0

  mix(tab, 6, 3)
  unveil_anyway(tab)
  expect text_of(tab, "#score") == "6 of 10 shares right, with 1 photograph and 0 hints."
  expect text_of(tab, ".recipe")
    == "10 plates, 0 columns, 0 tumbling | 6 plates, 3 columns, 1 tumbling"
  expect text_of(tab, "figcaption b") == "Hidden | Yours"
  expect brightness(tab, 0.0, 43.0, canvas: "#unveiled") < 70 and brightness(tab, 0.0, 43.0) > 200
}

test "once it's unveiled, the sun goes anywhere, and the captions say whose sky shows" {
  tab = open_game(10, 0, 0)
  set_sun(tab, 40)
  shoot(tab, 0.0, 62.0)
  unveil_anyway(tab)
  set_sun(tab, 20)
  expect brightness(tab, 25.5, 20.0, canvas: "#unveiled") > 240
  expect text_of(tab, ".captions b") == "The hidden cloud"

  tab.click("Half and half")
  expect text_of(tab, ".captions b") == "The hidden cloud | Your test cloud"
  expect tab.attribute(css("#unveiled"), "class") is some(names) and names.contains("shows-halves")
  tab.click("Test")
  expect text_of(tab, ".captions b") == "Your test cloud"
}

// The names whose lines start on one half of the dome, and not at the seam.
fn names_on(tab: BrowserTab, half: Str) -> Text {
  (left, seam) = ("[d^='M -']", "[d^='M 0 ']")
  line = if half == "left" { left } else { ":not({left}, {seam})" }
  text_of(tab, ".name:has(path{line})")
}

test "in half and half, a halo that one cloud lacks is named on the other's half" {
  tab = open_game(0, 6, 4)
  mix(tab, 1, 5)
  unveil_anyway(tab)
  shared = ".name:not(.kind-plates) text"
  places = tab.bounding_boxes(css(shared))
  tab.click("Half and half")
  expect names_on(tab, "right") == "46° halo | sundog | 120° parhelion | parhelic circle"
  expect names_on(tab, "left") == "22° halo | infralateral arc"
  expect tab.bounding_boxes(css(shared)) == places

  tab.click("Test")
  expect names_on(tab, "left") == "22° halo | sundog | 120° parhelion | infralateral arc"
}

test "in half and half, names change sides both ways, and none covers another" {
  set_time_limit(2m)
  tab = open_game(2, 0, 8)
  mix(tab, 0, 10)
  unveil_anyway(tab)
  tab.click("Half and half")
  set_sun(tab, 15)
  expect names_on(tab, "left") == "22° halo | 46° halo | sundog | 120° parhelion | parhelic circle"
  expect names_on(tab, "right") == "supralateral arc | infralateral arc"
  for width in [1280, 390] {
    tab.resize(width, 800)
    names = tab.bounding_boxes(css(".name text"))
    expect names.all(name => names.count(other => other.overlaps(name)) == 1)
  }
}

test "the ending lasts through a reload, and a new sky starts afresh" {
  set_time_limit(2m)
  tab = open_game(10, 0, 0)
  tab.click("Hint")
  set_sun(tab, 30)
  shoot(tab, 0.0, 52.0)
  unveil_anyway(tab)
  tab.reload()
  wait(100ms)
  tab.press_in(css(".dome"), "enter")
  expect text_of(tab, "#score") == "3 of 10 shares right, with 1 photograph and 1 hint."

  tab.click("Watch a new sky")
  wait(100ms)
  expect text_of(tab, "#film") == "6 of 6 left" and tab.value("Sun height") == "20"
  expect tab.count(css("#unveiled")) == 0 and tab.count(css(".chart .hint")) == 0

  tab.click(unveil_button)
  expect tab.is_visible("You haven't taken a photograph. Your test cloud will be your answer.")
  tab.click("Unveil it")
  expect hidden_recipe(tab) != "10 plates, 0 columns, 0 tumbling"
}

// The sun's height, the sky that's chosen, and the numbers on the dome's borders.
fn outlook(tab: BrowserTab) -> List<Text> {
  [tab.value("Sun height"), text_of(tab, "[aria-pressed=true]"), text_of(tab, ".chart .number")]
}

test "at the ending, looking back keeps the sky that's chosen, and a reload keeps neither" {
  set_time_limit(2m)
  tab = open_game(5, 3, 2)
  shoot(tab, 16.0, 20.0)
  set_sun(tab, 40)
  shoot(tab, 0.0, 62.0)
  tab.click(unveil_button)
  expect text_of(tab, "#result h2") == "A fair reading"
  expect text_of(tab, "#score") == "8 of 10 shares right, with 2 photographs and 0 hints."

  tab.click("Half and half")
  set_sun(tab, 65)
  tab.click(css("#hidden-1"))
  expect outlook(tab) == ["20", "Half and half", "1"]
  tab.reload()
  wait(100ms)
  expect outlook(tab) == ["40", "Hidden", "2"]
}

test "names that are turned off stay off through the ending and a new sky, until a reload" {
  set_time_limit(2m)
  tab = open_game(5, 3, 2)
  tab.click("Name the halos")
  unveil_anyway(tab)
  expect not tab.is_checked("Name the halos") and tab.count(css(".name")) == 0
  tab.click("Watch a new sky")
  expect not tab.is_checked("Name the halos") and tab.count(css(".name")) == 0
  tab.reload()
  wait(100ms)
  expect tab.is_checked("Name the halos") and tab.count(css(".name")) == 8
}

test "Enter that's held down on the way into a new sky takes no photograph" {
  tab = open_page()
  unveil_anyway(tab)
  tab.focus("Watch a new sky")
  tab.key_down("enter")
  tab.key_repeat("enter")
  tab.key_up("enter")
  expect tab.is_focused(css("#sky")) and text_of(tab, "#film") == "6 of 6 left"

  tab.press("enter")
  expect text_of(tab, "#film") == "5 of 6 left"
}

// Has another tab save a new game, with one photograph.
fn play_on_elsewhere(tab: BrowserTab, is_heard: Bool) {
  var other = Game.drawn()
  other.photograph(
    20,
    Patch { bearing: 0, height: 90 },
    Glow { plates: 0, columns: 0, tumbling: 0 },
  )
  tab.store(:local, "game", json.encode(other), is_heard: is_heard)
  wait(100ms)
}

test "a question that's left open goes when another tab plays on" {
  tab = open_game(10, 0, 0)
  tab.click(unveil_button)
  expect tab.count(css("dialog")) == 1
  play_on_elsewhere(tab, is_heard: true)
  expect tab.count(css("dialog")) == 0 and tab.count(css("#result")) == 0
}

test "a tab that's behind doesn't unveil the game that another has gone on to" {
  tab = open_game(10, 0, 0)
  tab.click(unveil_button)
  play_on_elsewhere(tab, is_heard: false)
  tab.click("Unveil it")
  expect text_of(tab, "#film") == "5 of 6 left" and tab.count(css("#result")) == 0
}

test "a tab that's behind doesn't throw away the game that another has gone on to" {
  tab = open_game(10, 0, 0)
  unveil_anyway(tab)
  play_on_elsewhere(tab, is_heard: false)
  tab.click("Watch a new sky")
  expect text_of(tab, "#film") == "5 of 6 left" and tab.count(css("#result")) == 0
}

test "each new sky is drawn afresh" {
  set_time_limit(2m)
  tab = open_page()
  var recipes = Set<Text>()
  for _ in 0..6 {
    unveil_anyway(tab)
    recipes.add(hidden_recipe(tab))
    tab.click("Watch a new sky")
  }

  // A fair draw may repeat a cloud, but would give fewer than four only once in 3,000 tries.
  expect recipes.size >= 4
}

test "on a phone, unveiling brings the sky back into sight" {
  tab = open_game(3, 3, 4)
  tab.resize(390, 700)
  tab.click("Take photograph")
  tab.click(unveil_button)
  wait(100ms)
  sky = tab.bounding_box(css("#dome"))
  expect sky.y >= -1.0 and sky.y + sky.height <= 701.0
}

test "only an exact answer is called exact" {
  expect [0, 1, 3, 4].map(wrong => Text(headline(wrong)))
    == ["You read it exactly", "So very close", "A fair reading", "The ice had other ideas"]
}

// The result and the explorer are the ending's own. All else was written for a game that's going
// on.
test "all that the dome and the album say is still so at the ending" {
  set_time_limit(2m)
  (photos, words) = each(
    (0, "The hidden cloud | 6 of 6 left | No photographs were taken."),
    (1, "The hidden cloud | 5 of 6 left | 3 mixtures fit the meter readings."),
  )

  tab = open_game(8, 0, 2)
  for _ in 0..photos { shoot(tab, 0.0, 44.0) }
  mix(tab, 10, 0)
  unveil_anyway(tab)
  expect text_of(tab, ":is(.stage, .album) :is(p, small):not(.readings *)") == words
  expect tab.name_of(css("#sky")) == "The sky."
}
