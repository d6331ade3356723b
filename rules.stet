// The terms that the claims of the public calls are written in. None of this is compiled. A term
// that only a private step needs is kept beside that step.

part of levels

// Levels and limits

pub spec fn Limits.allows(self, level: Int) -> Bool { @floor <= level <= @ceiling }

// The opening level, plus the change of every entry at or before a time.
pub spec fn Plan.level(self, time: Int) -> Int { @opening + @ledger.sum_at(time) }

// The floor or the ceiling that's in force at a time.
internal spec fn Plan.limit(self, side: Side, time: Int) -> Int {
  @base_limit(side) + @ledger.offset(side, time)
}

// The floor or the ceiling that the plan was made with.
spec fn Plan.base_limit(self, side: Side) -> Int {
  if side is :floor { @limits.floor } else { @limits.ceiling }
}

pub spec fn Plan.has_limits(self, time: Int, limits: Limits) -> Bool {
  @limit(:floor, time) == limits.floor and @limit(:ceiling, time) == limits.ceiling
}

// A level is within the limits in force at a time.
pub spec fn Plan.allows(self, time: Int, level: Int) -> Bool {
  @limit(:floor, time) <= level <= @limit(:ceiling, time)
}

pub spec fn Stretch.limits(self) -> Limits { Limits { floor: @floor, ceiling: @ceiling } }

// The stretches cover exactly those times, in order. Each has the limits in force throughout it,
// and they differ from its neighbors'.
pub spec fn Plan.lists_limits(self, stretches: [Stretch], from: Int, to: Int) -> Bool {
  if stretches.is_empty() { return from > to }
  stretches[0].first == from
    and stretches[stretches.size - 1].last == to
    and (every i in 1..stretches.size {
      stretches[i].first == stretches[i - 1].last + 1
        and stretches[i].limits() != stretches[i - 1].limits()
    })
    and every stretch in stretches { @is_in_force(stretch) }
}

pub spec fn Plan.is_in_force(self, stretch: Stretch) -> Bool {
  stretch.first <= stretch.last
    and every time in stretch.first..=stretch.last { @has_limits(time, stretch.limits()) }
}

// A new change at a time would leave the level within its limits, then and ever after.
pub spec fn Plan.fits(self, time: Int, change: Int) -> Bool {
  every later: Int {
    if later >= time { @allows(later, @level(later) + change) }
  }
}

// Edits and batches

pub spec fn Plan.keeps_others(self, before: Plan<K>, key: K) -> Bool {
  every other: K { other == key or @get(other) == before.get(other) }
}

pub spec fn Plan.keeps_entries(self, before: Plan<K>) -> Bool {
  (every key: K { @get(key) == before.get(key) })
    and every time: Int { @level(time) == before.level(time) }
}

pub spec fn Plan.keeps_limits(self, before: Plan<K>) -> Bool {
  every side: Side, time: Int { @limit(side, time) == before.limit(side, time) }
}

spec fn Edit.key(self) -> K? {
  match self {
    :add(key, _, _) | :remove(key) | :reschedule(key, _) => some(key)
    :set_floor(_, _, _) | :set_ceiling(_, _, _) => none
  }
}

pub spec fn sets_no_limit<K: Key + Ordered + Copy + Owned>(edits: [Edit<K>]) -> Bool {
  every step in edits { step.key() is not none }
}

// The entry that a key would have after some edits.
pub spec fn Plan.entry_after(self, edits: [Edit<K>], key: K) -> Entry<K>? {
  last = edits.last() else return @get(key)
  before = @entry_after(edits[..edits.size - 1], key)
  if last.key() != some(key) { return before }
  match last {
    :add(_, time, change) => Entry { key, time, change }
    :remove(_) => none
    :reschedule(_, time) => if before is some(entry) {
      Entry { key, time, change: entry.change }
    } else {
      none
    }
    :set_floor(_, _, _) | :set_ceiling(_, _, _) => before
  }
}

// The level that a time would have after some edits. Each one takes away what its key's entry had
// added, and puts in what it adds now.
pub spec fn Plan.level_after(self, edits: [Edit<K>], time: Int) -> Int {
  last = edits.last() else return @level(time)
  earlier = edits[..edits.size - 1]
  key = last.key() else return @level_after(earlier, time)
  taken = if @entry_after(earlier, key) is some(entry) { entry.change_by(time) } else { 0 }
  added = if @entry_after(edits, key) is some(entry) { entry.change_by(time) } else { 0 }
  @level_after(earlier, time) - taken + added
}

// The limit that a time would have after some edits, which is that of the last setting to cover it.
internal spec fn Plan.limit_after(self, edits: [Edit<K>], side: Side, time: Int) -> Int {
  step = edits.last() else return @limit(side, time)
  match step {
    :set_floor(first, last, floor) if side is :floor and first <= time <= last => floor
    :set_ceiling(first, last, ceiling) if side is :ceiling and first <= time <= last => ceiling
    else => @limit_after(edits[..edits.size - 1], side, time)
  }
}

// What's wrong with an edit that follows some others, whatever the level is.
spec fn Plan.misuse(self, earlier: [Edit<K>], step: Edit<K>) -> Refusal<K>? {
  match step {
    :add(key, _, _) if @entry_after(earlier, key) is not none => :duplicate_key(key)
    :remove(key) | :reschedule(key, _) if @entry_after(earlier, key) is none => :unknown_key(key)
    :set_floor(first, last, _) | :set_ceiling(first, last, _) if first > last =>
      :backward_times(first, last)
    else => none
  }
}

// No edit misuses a key or has backward times.
pub spec fn Plan.is_well_formed(self, edits: [Edit<K>]) -> Bool {
  every index, step in edits { @misuse(edits[..index], step) is none }
}

// The edits would leave the level at a time within the limits that they'd leave there.
spec fn Plan.holds_after(self, edits: [Edit<K>], time: Int) -> Bool {
  @limit_after(edits, :floor, time)
    <= @level_after(edits, time)
    <= @limit_after(edits, :ceiling, time)
}

pub spec fn Plan.accepts(self, edits: [Edit<K>]) -> Bool {
  @is_well_formed(edits) and every time: Int { @holds_after(edits, time) }
}

// The refusal names the first edit that's misused, or else the first time that breaks a limit.
pub spec fn Plan.explains(self, edits: [Edit<K>], refusal: Refusal<K>) -> Bool {
  if breach_of(refusal) is some((side, breach)) {
    @is_well_formed(edits) and @is_first_breach(edits, side, breach)
  } else {
    any index, step in edits {
      @is_well_formed(edits[..index]) and @misuse(edits[..index], step) == refusal
    }
  }
}

spec fn Plan.is_first_breach(self, edits: [Edit<K>], side: Side, breach: Breach) -> Bool {
  floor = @limit_after(edits, :floor, breach.time)
  ceiling = @limit_after(edits, :ceiling, breach.time)
  breach.level == @level_after(edits, breach.time)
    and is_broken(side, breach, floor, ceiling)
    and every time: Int {
      if time < breach.time { @holds_after(edits, time) }
    }
}

// The limit that a refusal names, and its breach.
spec fn breach_of<K: Key + Ordered + Copy + Owned>(refusal: Refusal<K>) -> (Side, Breach)? {
  match refusal {
    :below_floor(breach) => (:floor, breach)
    :above_ceiling(breach) => (:ceiling, breach)
    else => none
  }
}

// The breach has the value of that limit, and a level past it. If it's past both, it's the floor's.
spec fn is_broken(side: Side, breach: Breach, floor: Int, ceiling: Int) -> Bool {
  match side {
    :floor => breach.limit == floor and breach.level < floor
    :ceiling => breach.limit == ceiling and breach.level > ceiling and breach.level >= floor
  }
}

// Closing and saving

// The limit that the closed times get. It's the one that the plan was made with, unless the level
// at `last` is past that.
internal spec fn Plan.closed_limit(self, side: Side, last: Int) -> Int {
  is_past = if side is :floor {
    @level(last) < @limits.floor
  } else {
    @level(last) > @limits.ceiling
  }

  if is_past { @limit(side, last) } else { @base_limit(side) }
}

// The plan has the saved value's entries, and its level and limits at every time.
pub spec fn Plan.matches(self, saved: Saved<K>) -> Bool {
  @limits == saved.limits
    and @opening == saved.opening
    and (every entry: Entry<K> { saved.entries.has(entry) == (@get(entry.key) == entry) })
    and (every time: Int { @level(time) == saved.level(time) })
    and every side: Side, time: Int { @limit(side, time) == saved.limit(side, time) }
}

pub spec fn Saved.level(self, time: Int) -> Int {
  @opening + @entries.sum(entry => entry.change_by(time))
}

internal spec fn Saved.limit(self, side: Side, time: Int) -> Int {
  limit_among(@stretches, @limits, side, time)
}

pub spec fn SavedStretch.in_full(self) -> Stretch {
  Stretch {
    first: @first else Int.min_value(),
    last: @last else Int.max_value(),
    floor: @floor,
    ceiling: @ceiling,
  }
}

// The limit of the last stretch to cover a time, or else the usual one.
spec fn limit_among(stretches: [SavedStretch], usual: Limits, side: Side, time: Int) -> Int {
  stretch = stretches.last() else return if side is :floor { usual.floor } else { usual.ceiling }
  if stretch.in_full().first <= time <= stretch.in_full().last {
    if side is :floor { stretch.floor } else { stretch.ceiling }
  } else {
    limit_among(stretches[..stretches.size - 1], usual, side, time)
  }
}

// No key is repeated, and no stretch has backward times.
pub spec fn Saved.is_well_formed(self) -> Bool {
  has_distinct_keys(@entries) and run_forward(@stretches)
}

spec fn run_forward(stretches: [SavedStretch]) -> Bool {
  every stretch in stretches { stretch.in_full().first <= stretch.in_full().last }
}

spec fn has_distinct_keys<K: Key + Ordered + Copy + Owned>(entries: [Entry<K>]) -> Bool {
  every j in 0..entries.size {
    every i in 0..j { entries[i].key != entries[j].key }
  }
}

spec fn Saved.holds_at(self, time: Int) -> Bool {
  @limit(:floor, time) <= @level(time) <= @limit(:ceiling, time)
}

pub spec fn Saved.is_acceptable(self) -> Bool {
  @is_well_formed() and every time: Int { @holds_at(time) }
}

// The refusal names a repeated key or a backward stretch. If there's neither, it names the first
// time that breaks a limit.
pub spec fn Saved.explains(self, refusal: Refusal<K>) -> Bool {
  if breach_of(refusal) is some((side, breach)) {
    return @is_well_formed()
      and breach.level == @level(breach.time)
      and is_broken(side, breach, @limit(:floor, breach.time), @limit(:ceiling, breach.time))
      and every time: Int {
        if time < breach.time { @holds_at(time) }
      }
  }

  @is_misused_as(refusal)
}

spec fn Saved.is_misused_as(self, refusal: Refusal<K>) -> Bool {
  match refusal {
    :duplicate_key(key) => any j in 0..@entries.size {
      @entries[j].key == key and any i in 0..j { @entries[i].key == key }
    }
    :backward_times(first, last) => first > last
      and any stretch in @stretches { stretch.first == first and stretch.last == last }
    else => false
  }
}

// Work

// Neither limit has a step, as when none was ever set.
pub spec fn Plan.has_fixed_limits(self) -> Bool { @ledger.steps.is_empty() }

// About log2 of the number of entries and steps. A stretch begins with two steps at most. The
// limits on each call's visits are multiples of it, which budget.stet works out.
pub spec fn Plan.log_size(self) -> Int { tree.bit_length(@ledger.size()) }

// The most nodes that a batch with no settings may visit: for each edit, a multiple of log2 of the
// most entries and steps that the plan could hold along the way.
pub spec fn Plan.max_visits(self, edit_count: Int) -> Int {
  budget.entry_edit * edit_count * tree.bit_length(@ledger.size() + edit_count)
}

// The most nodes that closing may visit: a multiple of log2 of the most entries and steps that the
// plan could hold along the way, and as many again for each one fewer that it's left with.
pub spec fn Plan.max_closing_visits(self, before: Plan<K>) -> Int {
  most = before.ledger.size() + budget.steps_per_closing
  budget.removal * (budget.closing + most - @ledger.size()) * tree.bit_length(most)
}
