// The private steps of `save` and `load`.
//
// Loading applies one batch to an empty plan. But `Plan.new` can't always make that plan, because
// closing may have taken the opening level outside the base limits, and no plan may have its level
// outside the limits in force, even for a moment. So the empty plan starts with temporary limits
// that its opening level does fit, and the batch replaces them.

part of levels

fn Stretch.saved(self) -> SavedStretch {
  SavedStretch {
    first: if @first == Int.min_value() { none } else { @first },
    last: if @last == Int.max_value() { none } else { @last },
    floor: @floor,
    ceiling: @ceiling,
  }
}

// An empty plan with these base limits, whose floor and ceiling in force are both the opening
// level.
fn Plan.with_temporary_limits(limits: Limits, opening: Int) -> Plan<K> {
  proved require limits.floor <= limits.ceiling
  claim result.limits == limits and result.opening == opening and result.is_blank()

  (first, last) = (Int.min_value(), Int.max_value())
  var ledger = Ledger<K>.new()
  ledger.set_offset(limits.setting(:floor, first, last, opening))
  ledger.set_offset(limits.setting(:ceiling, first, last, opening))
  Plan { limits, opening, ledger }
}

// The batch that would turn this empty plan into the saved one.
fn Plan.edits_to_load(self, saved: Saved<K>) -> List<Edit<K>> {
  proved require @is_blank()
  claim @would_add(result, saved.entries), @would_set(result, saved.stretches)
  claim @is_well_formed(result) == saved.is_well_formed()
  claim @misuses_only_as(result, saved)

  // These replace the temporary limits with the base ones, which apply wherever no stretch does.
  // They can't be made ahead of the batch, since the level may only fit once the rest is in.
  var edits: List<Edit<K>> = [
    :set_floor(Int.min_value(), Int.max_value(), @limits.floor),
    :set_ceiling(Int.min_value(), Int.max_value(), @limits.ceiling),
  ]

  for index, entry in saved.entries {
    invariant @would_add(edits, saved.entries[..index]), @would_set(edits, [])
    invariant @is_well_formed(edits) == has_distinct_keys(saved.entries[..index])
    invariant @misuses_only_as(edits, saved)

    edits.push(:add(entry.key, entry.time, entry.change))
  }

  for index, stretch in saved.stretches {
    invariant @would_add(edits, saved.entries), @would_set(edits, saved.stretches[..index])
    invariant @is_well_formed(edits)
      == (has_distinct_keys(saved.entries) and run_forward(saved.stretches[..index]))

    (first, last) = (stretch.first else Int.min_value(), stretch.last else Int.max_value())
    edits.push(:set_floor(first, last, stretch.floor))
    edits.push(:set_ceiling(first, last, stretch.ceiling))
  }

  edits
}

// Only these steps are described in the terms below, which are never compiled.

// The plan has no entries, though limits may have been set.
spec fn Plan.is_blank(self) -> Bool {
  (every key: K { @get(key) is none }) and every time: Int { @level(time) == @opening }
}

// The edits would leave just those entries, and their levels, unless two of them share a key.
spec fn Plan.would_add(self, edits: [Edit<K>], entries: [Entry<K>]) -> Bool {
  (every entry in entries { @entry_after(edits, entry.key) is not none })
    and (every key: K {
      if @entry_after(edits, key) is some(entry) { entry.key == key and entries.has(entry) }
    })
    and if has_distinct_keys(entries) {
      every time: Int {
        @level_after(edits, time) == @opening + entries.sum(entry => entry.change_by(time))
      }
    } else {
      true
    }
}

spec fn Plan.would_set(self, edits: [Edit<K>], stretches: [SavedStretch]) -> Bool {
  every side: Side, time: Int {
    @limit_after(edits, side, time) == limit_among(stretches, @limits, side, time)
  }
}

// Whatever is wrong with one of the edits is wrong with the saved value.
spec fn Plan.misuses_only_as(self, edits: [Edit<K>], saved: Saved<K>) -> Bool {
  every index, step in edits {
    if @misuse(edits[..index], step) is some(refusal) { saved.is_misused_as(refusal) }
  }
}
