// What the player believes of the hidden cloud, from studying a photograph. It may be wrong.
import json { Json }
import ./cloud { Cloud, Kind, Shares, total_shares }

pub table Way | label: Str {
  more        | "More"
  fewer       | "Fewer"
}

pub Way is Json

fn is_possible(way: Way, than: Shares) -> Bool {
  if way == :more { than < total_shares } else { than > 0 }
}

pub data Note { kind: Kind, way: Way, than: Shares } where is_possible(way, than)
pub Note is Json

// That the hidden cloud has more or fewer of a kind than the test cloud, unless no cloud has.
pub fn Note.comparing(kind: Kind, way: Way, test_cloud: Cloud) -> Note? {
  spec shares = shares_of(test_cloud, kind)
  claim (result is none) == ((way == :more and shares == 10) or (way == :fewer and shares == 0))
  claim if result is some(note) {
    note.kind == kind and note.way == way and note.than == shares
  }

  than = test_cloud.shares(kind)
  if is_possible(way, than) { Note { kind, way, than } } else { none }
}

spec fn shares_of(cloud: Cloud, kind: Kind) -> Int {
  if kind == :plates {
    cloud.plates
  } else if kind == :columns {
    cloud.columns
  } else {
    cloud.tumbling
  }
}

pub fn Note.fits(self, cloud: Cloud) -> Bool {
  claim if @way == :more { result == (shares_of(cloud, @kind) > @than) }
  claim if @way == :fewer { result == (shares_of(cloud, @kind) < @than) }

  match @way {
    :more => cloud.shares(@kind) > @than
    :fewer => cloud.shares(@kind) < @than
  }
}

pub fn Note.describe(self) -> Text { "{@way.label} than {@kind.counted(@than)}" }
