// Saves a whole plan as one value.

part of levels

// All that a plan is, at one moment. The limits are those that it was made with.
pub data Saved<K: Key + Ordered + Copy + Owned> {
  limits: Limits,
  opening: Int,
  entries: List<Entry<K>>,
  stretches: List<Stretch>,
}

// The entries are in order of time and then of key, and the stretches cover all time, in order.
pub fn Plan.save(self) -> Saved<K> {
  claim never panics except ["deep recursion"]
  claim terminates
  claim @matches(result), result.is_well_formed()
  claim tree.is_in_order(result.entries)
  claim @lists_limits(result.stretches, Int.min_value(), Int.max_value())

  stretches = @limits_between(Int.min_value(), Int.max_value())
  proof lists_each_limit(self, stretches, Int.max_value())
  Saved { limits: @limits, opening: @opening, entries: @entries(), stretches }
}

// The claims above are written in terms of these definitions, which are never compiled.

// The plan has the saved value's entries, and its level and limits at every time.
pub spec fn Plan.matches(self, saved: Saved<K>) -> Bool {
  @limits == saved.limits
    and @opening == saved.opening
    and (every entry: Entry<K> { saved.entries.has(entry) == (@get(entry.key) == entry) })
    and (every time: Int { @level(time) == saved.level(time) })
    and every side: Side, time: Int { @limit(side, time) == saved.limit(side, time) }
}

pub spec fn Saved.level(self, time: Int) -> Int {
  @opening + @entries.sum(entry => entry.change_by(time))
}

internal spec fn Saved.limit(self, side: Side, time: Int) -> Int {
  limit_among(@stretches, @limits, side, time)
}

// The limit of the last stretch to cover a time, or else the usual one.
spec fn limit_among(stretches: [Stretch], usual: Limits, side: Side, time: Int) -> Int {
  stretch = stretches.last() else return if side is :floor { usual.floor } else { usual.ceiling }
  if stretch.first <= time <= stretch.last {
    if side is :floor { stretch.floor } else { stretch.ceiling }
  } else {
    limit_among(stretches[..stretches.size - 1], usual, side, time)
  }
}

// No key is repeated, and no stretch has backward times.
pub spec fn Saved.is_well_formed(self) -> Bool {
  has_distinct_keys(@entries) and every stretch in @stretches { stretch.first <= stretch.last }
}

spec fn has_distinct_keys<K: Key + Ordered + Copy + Owned>(entries: [Entry<K>]) -> Bool {
  every j in 0..entries.size {
    every i in 0..j { entries[i].key != entries[j].key }
  }
}
