// The three things that vary over time: the level, the floor and the ceiling. Each is kept as a
// running total of its changes, starting from 0. The level's total is how far it is from the plan's
// opening level, which closing changes. A limit's total is its offset, which is how far it is from
// the limit that the plan was made with (see offsets.stet).
//
// The reach at a time is a pair of numbers: the level's total less the floor's (`low`), and the
// level's total less the ceiling's (`high`). Raising a limit moves it just as lowering the level
// does. So however the limits vary, the level is within them exactly when the reach is in one fixed
// span, and the tree only has to keep the reach's extremes.
//
// For example, a plan that opens at 600, with a floor of 100 and a ceiling of 1000, allows a reach
// from -500 to 400. After a change of -350, with the floor raised to 200, the reach is -450 (`low`)
// and -350 (`high`). So 50 more can be taken out, or 750 put in.

import ./span { Span }

pub type Side = floor | ceiling
pub type Track = level | offset(Side)

// A total for each track.
pub data Totals { level: i128 = 0, floor_offset: i128 = 0, ceiling_offset: i128 = 0 }

pub fn Totals.get(self, track: Track) -> i128 {
  match track {
    :level => @level
    :offset(:floor) => @floor_offset
    :offset(:ceiling) => @ceiling_offset
  }
}

pub fn Totals.moved(self, track: Track, amount: i128) -> Totals {
  match track {
    :level => Totals { ..self, level: @level + amount }
    :offset(:floor) => Totals { ..self, floor_offset: @floor_offset + amount }
    :offset(:ceiling) => Totals { ..self, ceiling_offset: @ceiling_offset + amount }
  }
}

pub fn Totals.plus(self, other: Totals) -> Totals {
  Totals {
    level: @level + other.level,
    floor_offset: @floor_offset + other.floor_offset,
    ceiling_offset: @ceiling_offset + other.ceiling_offset,
  }
}

// How far the level has moved against the floor (`low`) and against the ceiling (`high`).
pub fn Totals.reach(self) -> Span {
  Span { low: @level - @floor_offset, high: @level - @ceiling_offset }
}

// No total is further than this from 0.
pub spec fn Totals.is_within(self, distance: Int) -> Bool {
  -distance <= @level <= distance
    and -distance <= @floor_offset <= distance
    and -distance <= @ceiling_offset <= distance
}

pub data TrackSet { level: Bool = false, floor: Bool = false, ceiling: Bool = false }

pub fn TrackSet.only(track: Track) -> TrackSet {
  TrackSet {
    level: track is :level,
    floor: track is :offset(:floor),
    ceiling: track is :offset(:ceiling),
  }
}

pub fn TrackSet.has(self, track: Track) -> Bool {
  match track {
    :level => @level
    :offset(:floor) => @floor
    :offset(:ceiling) => @ceiling
  }
}

pub fn TrackSet.joined(self, other: TrackSet) -> TrackSet {
  TrackSet {
    level: @level or other.level,
    floor: @floor or other.floor,
    ceiling: @ceiling or other.ceiling,
  }
}
