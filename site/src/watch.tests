import json
import random
import test_tabs { BrowserTab, css, wait }
import ./cloud { Cloud }
import ./game { Game }
import ./meter { Glow }
import ./patch { Patch }
import ./playing {
  aim, brightness, hidden_recipe, open_game, open_page, set_sun, shoot, text_of, unveil_anyway,
  unveil_button,
}
import ./saves { Save, Version }

with test_tabs

test "a photograph shows the hidden cloud inside its border, and nothing of it outside" {
  tab = open_game(10, 0, 0)
  (arc, ring) = (brightness(tab, 0.0, 43.0), brightness(tab, 21.0, 33.0))
  expect arc > 200 and ring > 150

  // Plates make nothing above the sun, and a sundog is just below the second patch's middle.
  shoot(tab, 0.0, 42.0)
  expect brightness(tab, 0.0, 43.0) < 70 and brightness(tab, 21.0, 33.0) == ring
  across = brightness(tab, 23.0, 30.0)
  shoot(tab, -26.0, 26.0)
  expect brightness(tab, -26.0, 20.0) > 240 and brightness(tab, -23.0, 30.0) < 70
  expect across > 100 and brightness(tab, 23.0, 30.0) == across
}

fn tops_of_ring(tab: BrowserTab) -> List<Int> {
  [20, 25, 30].map(height => {
    set_sun(tab, height)
    brightness(tab, 0.0, F64(height + 23))
  })
}

test "a photograph lies on the sky of its own sun, and not on a higher or a lower one" {
  set_time_limit(2m)
  tab = open_game(10, 0, 0)
  unphotographed = tops_of_ring(tab)
  expect unphotographed.all(level => level > 200)

  // The patch takes in the top of the ring at all three heights, where plates make nothing.
  set_sun(tab, 25)
  shoot(tab, 0.0, 48.0)
  [below, own, above] = tops_of_ring(tab) else panic("there are three heights")
  expect below == unphotographed[0] and own < 70 and above == unphotographed[2]
}

test "a reload keeps the game, and comes back to the sun's latest height" {
  set_time_limit(2m)
  tab = open_page()
  shoot(tab, 0.0, 42.0)
  set_sun(tab, 35)
  shoot(tab, 0.0, 58.0)
  before = brightness(tab, 0.0, 58.0)

  tab.reload()
  wait(100ms)
  expect tab.value("Sun height") == "35" and text_of(tab, ".chart .number") == "2"
  expect brightness(tab, 0.0, 58.0) == before
}

test "two tabs share one roll of film" {
  set_time_limit(2m)
  first = open_page()
  shoot(first, 0.0, 42.0)
  second = open_page()
  shoot(second, 40.0, 42.0)
  shoot(first, 80.0, 42.0)
  wait(100ms)
  expect text_of(first, ".chart .number") == "1 | 2 | 3"
  expect text_of(second, ".chart .number") == "1 | 2 | 3"
}

test "two tabs that reach for the last exposure get one photograph, and share one ending" {
  set_time_limit(2m)
  first = open_game(1, 7, 2)
  for shot in 0..5 { shoot(first, F64(shot) * 20.0, 30.0) }
  second = open_page()
  aim(first, -40.0, 30.0)
  aim(second, -80.0, 30.0)
  first.press("enter")
  second.press("enter")
  wait(100ms)
  expect text_of(second, "#film") == "0 of 6 left"
  second.click(css("#hidden-6"))
  expect text_of(second, "#aim") == "40° left, 30° up"

  playing.mix(first, 1, 7)
  second.click(unveil_button)
  wait(100ms)
  for tab in [first, second] {
    expect text_of(tab, "#score") == "10 of 10 shares right, with 6 photographs and 0 hints."
  }
}

test "a saved game that breaks the rules gives way to a new one" {
  tab = open_page(save: Save { version: each(Version.first, :second), hidden: (9, 9, 9) })
  shoot(tab, 0.0, 42.0)
  expect text_of(tab, ".chart .number") == "1"
}

test "clearing the browser's storage doesn't bring back a cloud that's been unveiled" {
  tab = open_page()
  unveil_anyway(tab)
  first = hidden_recipe(tab)
  tab.store(:local, "game", none)
  wait(100ms)
  unveil_anyway(tab)
  expect hidden_recipe(tab) != first
}

// A page test's random numbers are the same on every run, and these don't repeat by chance.
test "however the save is lost, and however often, the next cloud is drawn afresh" {
  set_time_limit(2m)
  is_heard = each(true, false)
  tab = open_page()
  unveil_anyway(tab)
  var previous = hidden_recipe(tab)
  broken = Version.all.map(version => Save { version, hidden: (9, 9, 9) }.text())
  losses: List<Text?> = [none, "not JSON", broken[0], `{"stet_version":99}`, broken[1]]
  for saved in losses {
    tab.store(:local, "game", saved, is_heard: is_heard)
    wait(100ms)

    // An open page holds on to its game, unless it hears that the save has been removed.
    if not is_heard or saved is not none { tab.click("Watch a new sky") }
    unveil_anyway(tab)
    hidden = hidden_recipe(tab)
    expect hidden != previous
    previous = hidden
  }
}

test "a new game that either version saved can be played to its end, across a reload" {
  set_time_limit(2m)
  tab = open_page(save: Save { version: each(Version.first, :second), hidden: (10, 0, 0) })
  shoot(tab, 0.0, 44.0)
  tab.reload()
  wait(100ms)
  unveil_anyway(tab)
  expect hidden_recipe(tab) == "10 plates, 0 columns, 0 tumbling"
  expect text_of(tab, "#score") == "3 of 10 shares right, with 1 photograph and 0 hints."
}

test "a game that the first version saved goes on, and gets back an exposure that was a repeat" {
  shots: List<(Int, Int, Int)> = [(30, 0, 90), (30, 40, 90)]
  tab = open_page(save: Save { version: :first, hidden: (1, 7, 2), test_cloud: (9, 1, 0), shots })
  expect text_of(tab, "#film") == "5 of 6 left" and text_of(tab, ".when") == "Sun at 30°"
  expect text_of(tab, ".kinds b") == "9 | 1 | 0"
}

test "the game goes on when the browser can't save it" {
  tab = open_page()
  tab.set_storage_full(true)
  shoot(tab, 0.0, 42.0)
  shoot(tab, 40.0, 42.0)
  expect text_of(tab, ".chart .number") == "1 | 2"
}

test "a game that's ahead of its last save can still be ended, and followed by another" {
  tab = open_game(10, 0, 0)
  tab.set_storage_full(true)
  shoot(tab, 0.0, 44.0)
  unveil_anyway(tab)
  expect text_of(tab, "#score") == "3 of 10 shares right, with 1 photograph and 0 hints."
  tab.click("Watch a new sky")
  expect text_of(tab, "#film") == "6 of 6 left"
}

// The sun's height and the aim.
fn view_of(tab: BrowserTab) -> Text { "{tab.value("Sun height")}: {text_of(tab, "#aim")}" }

const first_view = "20: 24° right, 20° up"

test "a tab starts afresh when another begins a game, and shows the hidden sky when it ends" {
  set_time_limit(2m)
  first = open_game(5, 3, 2)
  aim(first, -60.0, 30.0)
  unveil_anyway(first)
  second = open_page()
  first.click("Test")
  set_sun(first, 65)
  second.click("Watch a new sky")
  wait(100ms)
  expect view_of(first) == first_view

  set_sun(first, 40)
  second.click("Take photograph")
  wait(100ms)
  expect text_of(first, ".when") == "Sun at 20°" and first.value("Sun height") == "40"
  second.click(unveil_button)

  // The new cloud is drawn at random, so its meter may or may not agree.
  if second.is_visible("Unveil it") { second.click("Unveil it") }
  wait(100ms)
  expect first.value("Sun height") == "40" and text_of(first, "[aria-pressed=true]") == "Hidden"
  expect text_of(first, ".captions b") == "The hidden cloud"
}

const same_cloud = Cloud { plates: 5, columns: 3, tumbling: 2 }

type Move = photograph | hint | mix | unveil | new_sky

fn play(edit other: Game, move: Move) {
  patch = Patch { bearing: 2 * other.photos.size, height: 60 }
  match move {
    :photograph => other.photograph(20, patch, Glow { plates: 0, columns: 0, tumbling: 0 })
    :hint => other.ask_for_hint()
    :mix => other.mix(Cloud.cut_at(other.photos.size, 7))
    :unveil => other.unveil(copy other)
    :new_sky => other = other.followed_by(Game(same_cloud))
  }
}

// Runs of moves. The first few skip from a game to its twin, veiled and then unveiled, which chance
// seldom does.
fn runs_of_moves() -> List<List<Move>> {
  var runs: List<List<Move>> = [[:unveil, :new_sky], [:unveil, :new_sky, :unveil]]
  runs.push([:new_sky, :unveil, :new_sky, :unveil])
  var rng = random.new(1)
  for _ in 0..50 {
    runs.push(List.filled_by(1 + rng.below(5), _ => Move.all[rng.below(Move.all.size)]))
  }

  runs
}

// Every game hides the same cloud, so a tab that has missed some saves may find one that looks just
// like the game that it left.
test "whatever another tab does, and however much is missed, only a new game moves the view" {
  set_time_limit(5m)
  tab = open_game(5, 3, 2)
  var other = Game(same_cloud), kinds = Set<(Bool, Bool, Bool)>()
  for moves in runs_of_moves() {
    was_over = other.is_unveiled
    set_sun(tab, 25)
    aim(tab, -60.0, 30.0)
    if was_over { tab.click("Test") }

    var is_new = false
    for move in moves {
      is_new = is_new or (move == :new_sky and other.is_unveiled)
      play(edit other, move)
    }

    tab.store(:local, "game", json.encode(other))
    wait(100ms)
    kinds.add((was_over, is_new, other.is_unveiled))
    if other.is_unveiled {
      expect tab.value("Sun height") == if is_new { "20" } else { "25" }
      expect text_of(tab, "[aria-pressed=true]")
        == if was_over and not is_new { "Test" } else { "Hidden" }
    } else {
      expect view_of(tab) == if is_new { first_view } else { "25: 60° left, 30° up" }
    }
  }

  // The eighth kind would be a game that's veiled again.
  expect kinds.size == 7
}

// Opens a tab whose sun is at 25°, and which has missed the start of a new game.
fn open_behind() -> BrowserTab {
  tab = open_game(5, 3, 2)
  set_sun(tab, 25)
  var other = Game(same_cloud)
  for move in [Move.unveil, :new_sky] { play(edit other, move) }
  tab.store(:local, "game", json.encode(other), is_heard: false)
  tab
}

test "a tab that's behind doesn't take the old game's sun into a new game's first photograph" {
  set_time_limit(2m)
  tab = open_behind()
  tab.click("Take photograph")
  wait(100ms)
  expect text_of(tab, "#film") == "6 of 6 left" and view_of(tab) == first_view
}

test "a tab that's behind carries a mixture or a hint into the new game" {
  set_time_limit(2m)
  is_hint = each(true, false)
  tab = open_behind()
  if is_hint { tab.click("Hint") } else { tab.type("Plates", "1") }
  wait(100ms)
  expect view_of(tab) == first_view
  unveil_anyway(tab)
  expect text_of(tab, "#score")
    == if is_hint {
      "8 of 10 shares right, with 0 photographs and 1 hint."
    } else {
      "6 of 10 shares right, with 0 photographs and 0 hints."
    }
}

test "the game that follows a lost save starts afresh too" {
  set_time_limit(2m)
  tab = open_game(5, 3, 2)
  set_sun(tab, 25)
  if each(true, false) { shoot(tab, -60.0, 30.0) } else { unveil_anyway(tab) }
  tab.store(:local, "game", none)
  wait(100ms)
  expect view_of(tab) == first_view
}

// Until something is saved, each tab has a spare game with a cloud of its own.
test "the very first move in another tab leaves this tab's sun and aim alone" {
  set_time_limit(2m)
  (first, second) = (open_page(), open_page())
  set_sun(first, 25)
  aim(first, -60.0, 30.0)
  second.click("Take photograph")
  wait(100ms)
  expect text_of(first, "#film") == "5 of 6 left" and view_of(first) == "25: 60° left, 30° up"
}
