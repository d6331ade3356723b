// What the two timing scripts share.

pub fn time_of<E>(work: fn() fails E) -> Duration fails E {
  start = Clock.monotonic()
  work()
  Clock.monotonic() - start
}

// A quick answer only counts if it's right.
pub fn confirm(holds: Bool, what: Str) {
  if not holds { panic("wrong: {what}") }
}
