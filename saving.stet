// Saves a whole plan as one value, and loads it.

part of levels

// All that a plan is, at one moment. The limits are those that it was made with.
pub data Saved<K: Key + Ordered + Copy + Owned> {
  limits: Limits,
  opening: Int,
  entries: List<Entry<K>>,
  stretches: List<Stretch>,
}

// The entries are in order of time and then of key, and the stretches cover all time, in order.
pub fn Plan.save(self) -> Saved<K> {
  claim never panics except ["deep recursion"]
  claim terminates
  claim @matches(result), result.is_well_formed()
  claim tree.is_in_order(result.entries)
  claim @lists_limits(result.stretches, Int.min_value(), Int.max_value())

  stretches = @limits_between(Int.min_value(), Int.max_value())
  proof lists_each_limit(self, stretches, Int.max_value())
  Saved { limits: @limits, opening: @opening, entries: @entries(), stretches }
}

// The plan that was saved. A value that's been altered is judged as one batch, of its entries and
// then its stretches. The plan's own limits apply at any time that no stretch covers.
pub fn Plan.load(saved: Saved<K>) -> Plan<K> fails BadOpening | Refusal<K> {
  claim never panics except ["deep recursion"]
  claim terminates
  claim succeeds == (saved.limits.allows(saved.opening) and saved.is_acceptable())
  claim if fails BadOpening(bad) {
    not saved.limits.allows(saved.opening)
      and bad == BadOpening { limits: saved.limits, opening: saved.opening }
  }

  claim if fails Refusal(refusal) { saved.explains(refusal) }
  claim if succeeds { result.matches(saved) }

  var plan = Plan<K>.new(saved.limits, saved.opening)
  plan.apply(plan.edits_to_load(saved))
  plan
}

// The batch that would turn this empty plan into the saved one.
fn Plan.edits_to_load(self, saved: Saved<K>) -> List<Edit<K>> {
  proved require @is_blank(), every time: Int { @has_limits(time, @limits) }
  claim @would_add(result, saved.entries), @would_set(result, saved.stretches)
  claim @is_well_formed(result) == saved.is_well_formed()
  claim @misuses_only_as(result, saved)

  var edits = List<Edit<K>>()
  for index, entry in saved.entries {
    invariant @would_add(edits, saved.entries[..index]), @would_set(edits, [])
    invariant @is_well_formed(edits) == has_distinct_keys(saved.entries[..index])
    invariant @misuses_only_as(edits, saved)

    edits.push(:add(entry.key, entry.time, entry.change))
  }

  for index, stretch in saved.stretches {
    invariant @would_add(edits, saved.entries), @would_set(edits, saved.stretches[..index])
    invariant @is_well_formed(edits)
      == (has_distinct_keys(saved.entries) and run_forward(saved.stretches[..index]))
    invariant @misuses_only_as(edits, saved)

    edits.push(:set_floor(stretch.first, stretch.last, stretch.floor))
    edits.push(:set_ceiling(stretch.first, stretch.last, stretch.ceiling))
  }

  edits
}

// The claims above are written in terms of these definitions, which are never compiled.

// The plan has the saved value's entries, and its level and limits at every time.
pub spec fn Plan.matches(self, saved: Saved<K>) -> Bool {
  @limits == saved.limits
    and @opening == saved.opening
    and (every entry: Entry<K> { saved.entries.has(entry) == (@get(entry.key) == entry) })
    and (every time: Int { @level(time) == saved.level(time) })
    and every side: Side, time: Int { @limit(side, time) == saved.limit(side, time) }
}

pub spec fn Saved.level(self, time: Int) -> Int {
  @opening + @entries.sum(entry => entry.change_by(time))
}

internal spec fn Saved.limit(self, side: Side, time: Int) -> Int {
  limit_among(@stretches, @limits, side, time)
}

// The limit of the last stretch to cover a time, or else the usual one.
spec fn limit_among(stretches: [Stretch], usual: Limits, side: Side, time: Int) -> Int {
  stretch = stretches.last() else return if side is :floor { usual.floor } else { usual.ceiling }
  if stretch.first <= time <= stretch.last {
    if side is :floor { stretch.floor } else { stretch.ceiling }
  } else {
    limit_among(stretches[..stretches.size - 1], usual, side, time)
  }
}

// No key is repeated, and no stretch has backward times.
pub spec fn Saved.is_well_formed(self) -> Bool {
  has_distinct_keys(@entries) and run_forward(@stretches)
}

spec fn run_forward(stretches: [Stretch]) -> Bool {
  every stretch in stretches { stretch.first <= stretch.last }
}

spec fn has_distinct_keys<K: Key + Ordered + Copy + Owned>(entries: [Entry<K>]) -> Bool {
  every j in 0..entries.size {
    every i in 0..j { entries[i].key != entries[j].key }
  }
}

spec fn Saved.holds_at(self, time: Int) -> Bool {
  @limit(:floor, time) <= @level(time) <= @limit(:ceiling, time)
}

pub spec fn Saved.is_acceptable(self) -> Bool {
  @is_well_formed() and every time: Int { @holds_at(time) }
}

// The refusal names a key that's repeated, or else a backward stretch, or else the first time that
// breaks a limit.
pub spec fn Saved.explains(self, refusal: Refusal<K>) -> Bool {
  if breach_of(refusal) is some((side, breach)) {
    return @is_well_formed()
      and breach.level == @level(breach.time)
      and is_broken(side, breach, @limit(:floor, breach.time), @limit(:ceiling, breach.time))
      and every time: Int {
        if time < breach.time { @holds_at(time) }
      }
  }

  @is_misused_as(refusal)
}

spec fn Saved.is_misused_as(self, refusal: Refusal<K>) -> Bool {
  match refusal {
    :duplicate_key(key) => any j in 0..@entries.size {
      @entries[j].key == key and any i in 0..j { @entries[i].key == key }
    }
    :backward_times(first, last) => first > last
      and any stretch in @stretches { stretch.first == first and stretch.last == last }
    else => false
  }
}

spec fn Plan.is_blank(self) -> Bool {
  (every key: K { @get(key) is none }) and every time: Int { @level(time) == @opening }
}

// The edits would leave just those entries, and their levels, unless two of them share a key.
spec fn Plan.would_add(self, edits: [Edit<K>], entries: [Entry<K>]) -> Bool {
  (every entry in entries { @entry_after(edits, entry.key) is not none })
    and (every key: K {
      if @entry_after(edits, key) is some(entry) { entry.key == key and entries.has(entry) }
    })
    and if has_distinct_keys(entries) {
      every time: Int {
        @level_after(edits, time) == @opening + entries.sum(entry => entry.change_by(time))
      }
    } else {
      true
    }
}

spec fn Plan.would_set(self, edits: [Edit<K>], stretches: [Stretch]) -> Bool {
  every side: Side, time: Int {
    @limit_after(edits, side, time) == limit_among(stretches, @limits, side, time)
  }
}

// Whatever is wrong with one of the edits is wrong with the saved value.
spec fn Plan.misuses_only_as(self, edits: [Edit<K>], saved: Saved<K>) -> Bool {
  every index, step in edits {
    if @misuse(edits[..index], step) is some(refusal) { saved.is_misused_as(refusal) }
  }
}
