import levels { Edit, Plan }

// Saves a plan and loads it again, and expects the older way to give the same.
pub fn reloaded<K: Key + Ordered + Copy + Owned>(plan: Plan<K>) -> Plan<K> {
  loaded = Plan<K>.load(plan.save())
  expect reloaded_in_pieces(plan).save() == loaded.save()
  loaded
}

// Some callers keep four pieces, and load them with one batch.
fn reloaded_in_pieces<K: Key + Ordered + Copy + Owned>(plan: Plan<K>) -> Plan<K> {
  stretches = plan.limits_between(Int.min_value(), Int.max_value())
  var edits = plan.entries().map(entry => Edit<K>.add(entry.key, entry.time, entry.change))
  for stretch in stretches {
    edits.push(:set_floor(stretch.first, stretch.last, stretch.floor))
    edits.push(:set_ceiling(stretch.first, stretch.last, stretch.ceiling))
  }

  var loaded = Plan<K>.new(plan.limits, plan.opening)
  loaded.apply(edits)
  loaded
}
