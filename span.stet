// A range of totals, which includes both of its ends.
pub data Span { low: i128, high: i128 }

pub fn Span.only(total: i128) -> Span { Span { low: total, high: total } }

pub fn Span.has(self, total: i128) -> Bool { @low <= total <= @high }

pub fn Span.contains(self, other: Span) -> Bool { @low <= other.low and other.high <= @high }

// The smallest span that contains both.
pub fn Span.joined(self, other: Span) -> Span {
  Span { low: min(@low, other.low), high: max(@high, other.high) }
}

pub fn Span.shifted(self, amount: i128) -> Span {
  Span { low: @low + amount, high: @high + amount }
}

// Neither end is further than this from 0.
pub spec fn Span.is_within(self, distance: Int) -> Bool {
  -distance <= @low <= distance and -distance <= @high <= distance
}
