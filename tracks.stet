// The three things that vary over time: the level, the floor and the ceiling. Each is kept as a
// running total of its changes, which says how far it is from the value that the plan was made
// with.

import ./span { Span }

pub type Side = floor | ceiling
pub type Track = level | limit(Side)

// A total for each track.
pub data Totals { level: i128 = 0, floor: i128 = 0, ceiling: i128 = 0 }

pub fn Totals.get(self, track: Track) -> i128 {
  match track {
    :level => @level
    :limit(:floor) => @floor
    :limit(:ceiling) => @ceiling
  }
}

pub fn Totals.moved(self, track: Track, amount: i128) -> Totals {
  match track {
    :level => Totals { ..self, level: @level + amount }
    :limit(:floor) => Totals { ..self, floor: @floor + amount }
    :limit(:ceiling) => Totals { ..self, ceiling: @ceiling + amount }
  }
}

pub fn Totals.plus(self, other: Totals) -> Totals {
  Totals {
    level: @level + other.level,
    floor: @floor + other.floor,
    ceiling: @ceiling + other.ceiling,
  }
}

// How far the level has moved against the floor (`low`) and against the ceiling (`high`). Raising a
// limit counts the same as lowering the level, so the span that this has to stay in never changes.
pub fn Totals.reach(self) -> Span { Span { low: @level - @floor, high: @level - @ceiling } }

// No total is further than this from 0.
pub spec fn Totals.is_within(self, distance: Int) -> Bool {
  -distance <= @level <= distance
    and -distance <= @floor <= distance
    and -distance <= @ceiling <= distance
}

// A set of tracks.
pub data Tracks { level: Bool = false, floor: Bool = false, ceiling: Bool = false }

pub fn Tracks.only(track: Track) -> Tracks {
  Tracks {
    level: track is :level,
    floor: track is :limit(:floor),
    ceiling: track is :limit(:ceiling),
  }
}

pub fn Tracks.has(self, track: Track) -> Bool {
  match track {
    :level => @level
    :limit(:floor) => @floor
    :limit(:ceiling) => @ceiling
  }
}

pub fn Tracks.joined(self, other: Tracks) -> Tracks {
  Tracks {
    level: @level or other.level,
    floor: @floor or other.floor,
    ceiling: @ceiling or other.ceiling,
  }
}
