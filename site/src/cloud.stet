// A cloud is ten whole shares, divided among three kinds of ice crystal.

import json { Json }

pub const total_shares = 10

pub type Shares = Int where 0 <= it <= total_shares

pub table Kind | title: Str          | singular: Str {
  plates       | "Flat plates"       | "plate"
  columns      | "Level columns"     | "column"
  tumbling     | "Tumbling crystals" | "tumbling"
}

pub Kind is Json

pub fn Kind.counted(self, shares: Int) -> Text { shares.with_noun(@singular, @name) }

pub data Cloud { plates: Shares, columns: Shares, tumbling: Shares }
  where plates + columns + tumbling == total_shares

pub Cloud is Json

// The ten is the brief's, so it doesn't come from the constant above.
claim every cloud: Cloud { cloud.plates + cloud.columns + cloud.tumbling == 10 }

// Divides a row of ten shares at two places, which may come in either order. The plates are before
// the earlier cut, and the tumbling crystals are after the later one.
pub fn Cloud.cut_at(one: Shares, other: Shares) -> Cloud {
  claim result.plates == min(one, other)
  claim result.plates + result.columns == max(one, other)

  (first, second) = (min(one, other), max(one, other))
  Cloud { plates: first, columns: second - first, tumbling: total_shares - second }
}

pub fn Cloud.all_of(kind: Kind) -> Cloud {
  claim result.shares(kind) == 10

  match kind {
    :plates => Cloud { plates: total_shares, columns: 0, tumbling: 0 }
    :columns => Cloud { plates: 0, columns: total_shares, tumbling: 0 }
    :tumbling => Cloud { plates: 0, columns: 0, tumbling: total_shares }
  }
}

pub fn Cloud.shares(self, kind: Kind) -> Shares {
  match kind {
    :plates => @plates
    :columns => @columns
    :tumbling => @tumbling
  }
}

// How many shares would have to change their kind to turn this cloud into the other.
pub fn Cloud.shares_from(self, other: Cloud) -> Int {
  claim (result == 0) == (self == other)
  claim result
    == total_shares
      - min(@plates, other.plates)
      - min(@columns, other.columns)
      - min(@tumbling, other.tumbling)

  max(@plates - other.plates, 0)
    + max(@columns - other.columns, 0)
    + max(@tumbling - other.tumbling, 0)
}

pub fn Cloud.describe(self) -> Text { Kind.all.map(kind => kind.counted(@shares(kind))).join(", ") }

// Every cloud that there can be.
pub fn all_clouds() -> List<Cloud> {
  claim every cloud: Cloud { result.has(cloud) }
  claim every cloud: Cloud { result.count(other => other == cloud) == 1 }

  var clouds = List<Cloud>()
  for plates in 0..=total_shares {
    for columns in 0..=total_shares - plates {
      clouds.push(Cloud { plates, columns, tumbling: total_shares - plates - columns })
    }
  }

  clouds
}
