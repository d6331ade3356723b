// The terms that the claims in levels.stet are written in. None of this is compiled.

part of levels

pub spec fn Limits.allows(self, level: Int) -> Bool { @floor <= level <= @ceiling }

// The opening level, plus the change of every entry at or before a time.
pub spec fn Plan.level(self, time: Int) -> Int { @opening + @ledger.sum_at(time) }

// About log2 of the number of entries. The limits on each call's visits are multiples of it.
pub spec fn Plan.log_size(self) -> Int { tree.bit_length(@ledger.by_key.size) }

// The most nodes that a batch may visit: for each edit, a multiple of log2 of the most entries that
// the plan could hold along the way.
pub spec fn Plan.max_visits(self, edit_count: Int) -> Int {
  70 * edit_count * tree.bit_length(@ledger.by_key.size + edit_count)
}

// A new change at a time would leave the level within its limits, then and ever after.
pub spec fn Plan.fits(self, time: Int, change: Int) -> Bool {
  every later: Int {
    if later >= time { @limits.allows(@level(later) + change) }
  }
}

pub spec fn Plan.keeps_others(self, before: Plan<K>, key: K) -> Bool {
  every other: K { other == key or @get(other) == before.get(other) }
}

spec fn Edit.key(self) -> K {
  match self {
    :add(key, _, _) | :remove(key) | :reschedule(key, _) => key
  }
}

// The entry that a key would have after some edits.
pub spec fn Plan.entry_after(self, edits: [Edit<K>], key: K) -> Entry<K>? {
  last = edits.last() else return @get(key)
  before = @entry_after(edits[..edits.size - 1], key)
  if last.key() != key { return before }
  match last {
    :add(_, time, change) => Entry { key, time, change }
    :remove(_) => none
    :reschedule(_, time) => if before is some(entry) {
      Entry { key, time, change: entry.change }
    } else {
      none
    }
  }
}

// The level that a time would have after some edits. Each one takes away what its key's entry had
// added, and puts in what it adds now.
pub spec fn Plan.level_after(self, edits: [Edit<K>], time: Int) -> Int {
  last = edits.last() else return @level(time)
  earlier = edits[..edits.size - 1]
  taken = if @entry_after(earlier, last.key()) is some(entry) { entry.change_by(time) } else { 0 }
  added = if @entry_after(edits, last.key()) is some(entry) { entry.change_by(time) } else { 0 }
  @level_after(earlier, time) - taken + added
}

// Each addition has a key that's free by then, and each other edit has one that's in use.
pub spec fn Plan.keys_are_right(self, edits: [Edit<K>]) -> Bool {
  every index, step in edits {
    (step is :add(_, _, _)) == (@entry_after(edits[..index], step.key()) is none)
  }
}

pub spec fn Plan.accepts(self, edits: [Edit<K>]) -> Bool {
  @keys_are_right(edits) and every time: Int { @limits.allows(@level_after(edits, time)) }
}

// The refusal names the first edit that misuses a key, or else the first time that breaks a limit.
pub spec fn Plan.explains(self, edits: [Edit<K>], refusal: Refusal<K>) -> Bool {
  match refusal {
    :duplicate_key(key) | :unknown_key(key) => any index, step in edits {
      @keys_are_right(edits[..index])
        and step.key() == key
        and (step is :add(_, _, _)) == (refusal is :duplicate_key(_))
        and (@entry_after(edits[..index], key) is none) == (refusal is :unknown_key(_))
    }
    :below_floor(breach) => breach.level < breach.limit
      and breach.limit == @limits.floor
      and @is_first_breach(edits, breach)
    :above_ceiling(breach) => breach.level > breach.limit
      and breach.limit == @limits.ceiling
      and @is_first_breach(edits, breach)
  }
}

spec fn Plan.is_first_breach(self, edits: [Edit<K>], breach: Breach) -> Bool {
  @keys_are_right(edits) and breach.level == @level_after(edits, breach.time) and every time: Int {
    if time < breach.time { @limits.allows(@level_after(edits, time)) }
  }
}

// The refusal's breach, if its level is past the limit that it names.
spec fn Plan.breach_of(self, refusal: Refusal<K>) -> Breach? {
  match refusal {
    :below_floor(breach) if breach.level < breach.limit and breach.limit == @limits.floor => breach
    :above_ceiling(breach) if breach.level > breach.limit and breach.limit == @limits.ceiling =>
      breach
    else => none
  }
}

// Committing the draft would leave the entries and levels that the edits call for.
spec fn Plan.is_draft_of(self, edits: [Edit<K>], draft: Draft<K>) -> Bool {
  (every key: K {
    @entry_after(edits, key)
      == if @ledger.get_after(draft, key) is some(dated) { dated.with_key(key) } else { none }
  })
    and every time: Int {
      @level_after(edits, time) == @level(time) + @ledger.moved_by_draft(draft, time)
    }
}
