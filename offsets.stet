// Converts between limits, which callers use, and offsets, which the ledger keeps.
//
// The limits that a plan was made with are its base limits. An offset is how far the limit in force
// is above its base, so an offset of 0 means that the base limit applies. With a base ceiling of
// 1000, a ceiling of 1500 is an offset of 500.

part of levels

// The setting that gives a limit a value from one time to another, given these base limits.
fn Limits.setting(self, side: Side, first: Int, last: Int, limit: Int) -> Setting {
  base = if side is :floor { @floor } else { @ceiling }
  Setting { side, first, last, offset: i128(limit) - base }
}

// The limits that two offsets stand for, given these base limits.
fn Limits.at_offsets(self, floor_offset: i128, ceiling_offset: i128) -> Limits {
  Limits { floor: Int(@floor + floor_offset), ceiling: Int(@ceiling + ceiling_offset) }
}

// How far the level may move against each limit, which is the span that the tree's reach has to
// stay in (see tracks.stet). That's the distance from the opening level to each base limit.
fn Plan.allowed_reach(self) -> Span {
  Span { low: i128(@limits.floor) - @opening, high: i128(@limits.ceiling) - @opening }
}
