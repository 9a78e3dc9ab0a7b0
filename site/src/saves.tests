// Saved games, as each version of the page wrote them. They're spelled out here, and not encoded
// from a Game, so that they stay as they were whatever becomes of that.
import json

// The first wrote no version, and is read through its upgrade.
pub type Version = first | second

// A cloud is its plates, columns and tumbling shares, which needn't keep the rules. A field that's
// none is left out.
pub data Save {
  version: Version,
  hidden: (Int, Int, Int),
  test_cloud: (Int, Int, Int) = (3, 3, 4),
  // The sun, the bearing and the height of each photograph.
  shots: List<(Int, Int, Int)>? = none,
  // These two are the same for every photograph. The other kinds have no glow.
  plates_glow: Int = 0,
  reading: Int = 0,
  hints: List<Int>? = none,
  is_unveiled: Bool? = none,
  // The kind, the way and the shares of each note.
  notes: List<(Text, Text, Int)>? = none,
}

pub fn Save.text(self) -> Text {
  fields: List<(Text, Text?)> = [
    ("stet_version", if @version == :second { "2" } else { none }),
    ("hidden", by_kind(@hidden)),
    ("test_cloud", by_kind(@test_cloud)),
    ("photos", @shots.map(shots => list_of(shots.map(shot => @photo(shot))))),
    ("hints", @hints.map(hints => json.encode(hints))),
    ("is_unveiled", @is_unveiled.map(is_unveiled => json.encode(is_unveiled))),
    ("notes", @notes.map(notes => list_of(notes.map(note_text)))),
  ]

  written = fields.filter_map(((name, value)) => "\"{name}\":{try value}")
  "\{{written.join(",")}}"
}

fn Save.photo(self, shot: (Int, Int, Int)) -> Text {
  (sun, bearing, height) = shot
  json.fill(
    `{"sun":?,"patch":{"bearing":?,"height":?},"glow":{"plates":?,"columns":0,"tumbling":0},"reading":?}`,
    sun,
    bearing,
    height,
    @plates_glow,
    @reading,
  )
}

fn by_kind(shares: (Int, Int, Int)) -> Text {
  json.fill(`{"plates":?,"columns":?,"tumbling":?}`, shares.0, shares.1, shares.2)
}

fn note_text(note: (Text, Text, Int)) -> Text {
  json.fill(`{"kind":?,"way":?,"than":?}`, note.0, note.1, note.2)
}

fn list_of(items: [Text]) -> Text { "[{items.join(",")}]" }
