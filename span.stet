// A range of totals, which includes both of its ends. Each end is only ever compared with the same
// end of another span, so `low` may be above `high`.
pub data Span { low: i128, high: i128 }

pub fn Span.only(total: i128) -> Span { Span { low: total, high: total } }

pub fn Span.contains(self, other: Span) -> Bool { @low <= other.low and other.high <= @high }

// The smallest span that contains both.
pub fn Span.joined(self, other: Span) -> Span {
  Span { low: min(@low, other.low), high: max(@high, other.high) }
}

pub fn Span.plus(self, other: Span) -> Span {
  Span { low: @low + other.low, high: @high + other.high }
}

pub fn Span.minus(self, other: Span) -> Span {
  Span { low: @low - other.low, high: @high - other.high }
}

// Neither end is further than this from 0.
pub spec fn Span.is_within(self, distance: Int) -> Bool {
  -distance <= @low <= distance and -distance <= @high <= distance
}
