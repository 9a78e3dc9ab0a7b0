import json
import test_tabs { BrowserTab, css, wait }
import ./cloud { Cloud }
import ./game { Game }
import ./playing {
  aim, gap_between, is_studying, lit_mixtures, mix, open_page, open_with_sundog_and_ring, shoot,
  study, text_of, unveil_button,
}

with test_tabs

fn notes_of(tab: BrowserTab) -> List<Text> { tab.texts(css("#notes li")) }
fn hollow(tab: BrowserTab) -> Int { tab.count(css(".dot.hollow")) }

// What the album adds to the count of mixtures that fit the meter.
fn added(tab: BrowserTab) -> Text {
  text_of(tab, "#candidates").strip_prefix("20 mixtures fit the meter readings.")
    else panic("a note changed the count")
}

test "a note is listed, hollows the mixtures that go against it, and can be removed" {
  set_time_limit(2m)
  tab = open_with_sundog_and_ring()
  study(tab, 1)
  tab.click("More plates")
  expect notes_of(tab) == ["More than 3 plates"] and added(tab) == " 7 fit your notes too."
  expect hollow(tab) == 38 and tab.count(css(".dot")) == 66
  expect text_of(tab, ".written") == "More" and is_studying(tab)

  // A hollow mixture can still be mixed.
  mix(tab, 1, 1)
  expect text_of(tab, ".kinds b") == "1 | 1 | 8" and tab.count(css(".written")) == 0
  expect notes_of(tab) == ["More than 3 plates"] and hollow(tab) == 38

  tab.click("Remove More than 3 plates")
  expect notes_of(tab) == [] and added(tab) == "" and hollow(tab) == 0
  expect tab.is_focused(css("#notes"))
}

test "a newer note replaces the older, and there's none that no cloud could fit" {
  set_time_limit(2m)
  tab = open_with_sundog_and_ring()
  study(tab, 1)
  for button in ["More plates", "Fewer tumbling"] { tab.click(button) }
  expect added(tab) == " 4 fit your notes too."
  mix(tab, 5, 1)
  tab.click("More plates")
  expect notes_of(tab) == ["Fewer than 4 tumbling", "More than 5 plates"]
  expect added(tab) == " 1 fits your notes too."

  mix(tab, 2, 4)
  tab.click("More plates")
  expect added(tab) == " 4 fit your notes too."
  tab.click("Remove Fewer than 4 tumbling")
  expect added(tab) == " 11 fit your notes too."

  mix(tab, 10, 0)
  expect tab.count(css(".ways :disabled")) == 3
  expect ["More plates", "Fewer columns", "Fewer tumbling"].all(name => tab.is_disabled(name))
}

test "two tabs that write and remove notes at once end up with the same ones" {
  set_time_limit(2m)
  first = open_with_sundog_and_ring()
  second = open_page()
  for tab in [first, second] { study(tab, 1) }
  first.click("More plates")
  second.click("Fewer columns")
  first.click("More tumbling")
  wait(100ms)
  second.click("Remove More than 4 tumbling")
  first.reload()
  wait(100ms)
  for tab in [first, second] {
    expect notes_of(tab) == ["More than 3 plates", "Fewer than 3 columns"]
    expect added(tab) == " 5 fit your notes too."
  }
}

test "a tab that's behind doesn't change the notes of a game that it hasn't seen" {
  set_time_limit(2m)
  tab = open_with_sundog_and_ring()
  study(tab, 1)
  tab.click("More plates")

  var next = Game(Cloud.cut_at(5, 8))
  next.add_note(Note { kind: :plates, way: :more, than: 3 })
  tab.store(:local, "game", json.encode(next), is_heard: false)
  tab.click(each("Fewer columns", "Remove More than 3 plates"))
  wait(100ms)
  expect notes_of(tab) == ["More than 3 plates"] and text_of(tab, "#film") == "6 of 6 left"
  expect not is_studying(tab)
}

test "a hint goes by the notes, and its ring follows them without moving the aim or counting again" {
  set_time_limit(2m)
  tab = open_with_sundog_and_ring()
  study(tab, 1)
  tab.click("More plates")
  tab.click("Hint")
  expect not is_studying(tab) and lit_mixtures(tab).size == 7
  expect text_of(tab, "#aim") == "14° right, 32° up"
  expect gap_between(tab, ".chart .hint", ".viewfinder") < 1.0
  expect text_of(tab, "#advice")
    == "The 7 leading mixtures are lit in the triangle. They differ most in the green ring."

  tab.click("Remove More than 3 plates")
  expect lit_mixtures(tab).size == 20 and text_of(tab, "#aim") == "14° right, 32° up"
  aim(tab, 18.0, 10.0)
  expect gap_between(tab, ".chart .hint", ".viewfinder") < 1.0
  tab.click(unveil_button)
  expect text_of(tab, "#score") == "8 of 10 shares right, with 2 photographs and 1 hint."
}

test "a hint says when it's the notes that leave only one mixture" {
  set_time_limit(2m)
  tab = open_with_sundog_and_ring()
  study(tab, 1)
  tab.click("Fewer tumbling")
  mix(tab, 5, 1)
  tab.click("More plates")
  tab.click("Hint")
  expect lit_mixtures(tab) == [(6, 2)] and tab.count(css(".chart .hint")) == 0
  expect text_of(tab, "#advice")
    == "Only one mixture fits the readings and your notes. It's lit in the triangle."
}

test "a wrong note leads the hints until no mixture fits it, and then they ignore it" {
  set_time_limit(2m)
  tab = open_with_sundog_and_ring()
  study(tab, 1)
  tab.click("Fewer plates")
  expect added(tab) == " 9 fit your notes too."
  tab.click("Hint")
  expect text_of(tab, "#aim") == "126° right, 16° up"

  shoot(tab, 120.0, 20.0)
  expect text_of(tab, "#candidates")
    == "4 mixtures fit the meter readings. None fits your notes, so hints ignore them."
  tab.click("Hint")
  expect lit_mixtures(tab) == [(5, 1), (5, 2), (5, 3), (6, 2)]
  expect notes_of(tab) == ["Fewer than 3 plates"] and tab.count(css(".hollow:not(.ruled-out)")) == 4

  // Once the meter leaves only one, the notes get no credit for it.
  for _ in 0..3 {
    if tab.count(css(".chart .hint")) == 0 { break }
    for button in ["Take photograph", "Hint"] { tab.click(button) }
  }

  expect text_of(tab, "#advice") == "Only one mixture fits every reading. It's lit in the triangle."
}

fn is_asking(tab: BrowserTab, reason: Str) -> Bool {
  tab.is_visible("Unveil the sky now?")
    and tab.is_visible("{reason} Your test cloud will be your answer.")
}

test "the ending marks each note, and then they can't change, and a new sky has none" {
  set_time_limit(2m)
  first = open_with_sundog_and_ring()
  study(first, 1)
  for button in ["More plates", "Fewer columns"] { first.click(button) }
  second = open_page()
  second.click(unveil_button)
  expect is_asking(second, "Your answer goes against 2 notes.") and is_studying(first)
  second.click("Unveil it")
  wait(100ms)
  expect not is_studying(first)
  expect text_of(first, "#marked-notes li")
    == "More than 3 plates right | Fewer than 3 columns wrong"
  expect text_of(first, "#score") == "8 of 10 shares right, with 2 photographs and 0 hints."

  study(first, 1)
  expect is_studying(first) and first.count(css(".ways, #notes, #marked-notes button")) == 0
  first.click("Watch a new sky")
  wait(100ms)
  for tab in [first, second] {
    expect notes_of(tab) == [] and hollow(tab) == 0 and not is_studying(tab)
    expect text_of(tab, "#candidates") == "It could be any of 66 mixtures."
  }
}

test "notes are asked about only if the answer goes against one, and the meters have no objection" {
  set_time_limit(2m)
  tab = open_with_sundog_and_ring()
  study(tab, 1)
  for button in ["More plates", "Fewer columns"] { tab.click(button) }
  for (plates, columns, reason) in [
    (0, 10, "The meters disagree in 2 photographs."),
    (5, 3, "Your answer goes against 1 note."),
  ] {
    mix(tab, plates, columns)
    tab.click(unveil_button)
    expect is_asking(tab, reason)
    tab.click("Keep looking")
  }

  // A note is marked by the hidden cloud, and not by the answer, which fits both.
  mix(tab, 6, 2)
  tab.click(unveil_button)
  expect text_of(tab, "#marked-notes b") == "right | wrong"
}
