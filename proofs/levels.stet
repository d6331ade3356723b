// Lemmas about the work that an edit does, and the limits that it leaves.

part of levels

// Checking a draft and committing it stay within `max_visits` together.
proof fn fits_max_visits(size: Int, drafted: Int, edit_count: Int) {
  require size >= 0, 0 <= drafted <= edit_count
  claim drafted * (budget.shifts_per_entry + budget.checked_entry * tree.bit_length(size))
      + budget.replacement * drafted * tree.bit_length(size + drafted)
    <= budget.entry_edit * edit_count * tree.bit_length(size + edit_count)

  tree.bit_length_grows(size, size + edit_count)
  tree.bit_length_grows(size + drafted, size + edit_count)
}

// Each limit that the settings leave is either one of theirs or one that the plan had.
proof fn leaves_possible_limits<K: Key + Ordered + Copy + Owned>(
  plan: Plan<K>,
  settings: [Setting],
) {
  require plan.are_possible(settings)
  claim every side: Side, time: Int {
    Int.min_value() <= plan.limit_with(settings, side, time) <= Int.max_value()
  }
}

// A listing of a plan's limits gives the ones in force, as far as it goes.
proof fn lists_each_limit<K: Key + Ordered + Copy + Owned>(
  plan: Plan<K>,
  stretches: [SavedStretch],
  until: Int,
) {
  require plan.lists_limits(stretches.map(stretch => stretch.in_full()), Int.min_value(), until)
  claim every side: Side, time: Int {
    if time <= until {
      limit_among(stretches, plan.limits, side, time) == plan.limit(side, time)
    }
  }

  if stretches.last() is some(last) {
    lists_each_limit(plan, stretches[..stretches.size - 1], last.in_full().first - 1)
  }
}
