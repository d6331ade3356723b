// The older way to save a plan, which some callers still use: four pieces, loaded with one batch.
// This isn't a .tests file, so that test/scale.stet can time it too.

import levels { Edit, Plan }

pub fn additions_of<K: Key + Ordered + Copy + Owned>(plan: Plan<K>) -> List<Edit<K>> {
  plan.entries().map(entry => Edit<K>.add(entry.key, entry.time, entry.change))
}

pub fn reloaded_in_pieces<K: Key + Ordered + Copy + Owned>(plan: Plan<K>) -> Plan<K> {
  var edits = additions_of(plan)
  for stretch in plan.limits_between(Int.min_value(), Int.max_value()) {
    edits.push(:set_floor(stretch.first, stretch.last, stretch.floor))
    edits.push(:set_ceiling(stretch.first, stretch.last, stretch.ceiling))
  }

  var loaded = Plan<K>.new(plan.limits, plan.opening)
  loaded.apply(edits)
  loaded
}
