// The helpers of the law `a_plan_saved_in_pieces_loads`.

part of proved

// Adds a setting of each limit for each stretch, so that the edits give the plan's limits too.
fn push_settings(
  plan: Plan<Text>,
  empty: Plan<Text>,
  stretches: [Stretch],
  edit edits: List<Edit<Text>>,
) {
  proved require plan.lists_limits(stretches, Int.min_value(), Int.max_value())
  proved require gives_entries(empty, edits, plan)
  claim gives_entries(empty, edits, plan), gives_limits(empty, edits, plan, Int.max_value())

  for index, stretch in stretches {
    invariant gives_entries(empty, edits, plan)
    invariant if index > 0 { gives_limits(empty, edits, plan, stretches[index - 1].last) }

    edits.push(:set_floor(stretch.first, stretch.last, stretch.floor))
    edits.push(:set_ceiling(stretch.first, stretch.last, stretch.ceiling))
  }
}

// The edits would give an empty plan the entries and levels of the saved one.
spec fn gives_entries(empty: Plan<Text>, edits: [Edit<Text>], saved: Plan<Text>) -> Bool {
  empty.is_well_formed(edits)
    and (every key: Text { empty.entry_after(edits, key) == saved.get(key) })
    and every time: Int { empty.level_after(edits, time) == saved.level(time) }
}

// They would give it the same limits too, up to and including a time.
spec fn gives_limits(
  empty: Plan<Text>,
  edits: [Edit<Text>],
  saved: Plan<Text>,
  until: Int,
) -> Bool {
  every side: Side, time: Int {
    if time <= until {
      empty.limit_after(edits, side, time) == saved.limit(side, time)
    }
  }
}

// What a batch of additions, each with a key of its own, would leave in an empty plan.
proof fn adds_each_entry(empty: Plan<Text>, entries: [Entry<Text>], edits: [Edit<Text>]) {
  require every key: Text { empty.get(key) is none }
  require every time: Int { empty.level(time) == empty.opening }
  require edits.size == entries.size
  require every index, entry in entries {
    edits[index] == :add(entry.key, entry.time, entry.change)
  }

  require every j in 0..entries.size {
    every i in 0..j { entries[i].key != entries[j].key }
  }

  claim empty.is_well_formed(edits)
  claim every entry in entries { empty.entry_after(edits, entry.key) == entry }
  claim every key: Text {
    if empty.entry_after(edits, key) is some(entry) { entry.key == key and entries.has(entry) }
  }

  claim every time: Int {
    empty.level_after(edits, time) == empty.opening + entries.sum(entry => entry.change_by(time))
  }

  if entries.size > 0 {
    adds_each_entry(empty, entries[..entries.size - 1], edits[..edits.size - 1])
  }
}
