// Laws about several calls, stated with nothing but the calls that a user makes. This file is only
// here for its proofs, and users can't import it. Its keys are Texts, so that the package is proved
// for those as well as for Ints.

part proofs/pieces

import ./levels { Amount, Edit, Entry, Limits, Plan, Stretch }
import ./tracks { Side }

fn is_accepted(plan: Plan<Text>, key: Text, time: Int, change: Amount) -> Bool {
  var trial = copy plan
  trial.add(key, time, change) catch _ { return false }
  true
}

pub fn the_largest_withdrawal_is_exact(plan: Plan<Text>, key: Text, time: Int) -> Bool {
  claim if plan.get(key) is none { result }

  most = plan.largest_withdrawal(time)
  is_accepted(plan, key, time, -most) and not is_accepted(plan, key, time, -most - 1)
}

pub fn the_largest_deposit_is_exact(plan: Plan<Text>, key: Text, time: Int) -> Bool {
  claim if plan.get(key) is none { result }

  most = plan.largest_deposit(time)
  is_accepted(plan, key, time, most) and not is_accepted(plan, key, time, most + 1)
}

pub fn nothing_fits_before_the_earliest_fit(
  plan: Plan<Text>,
  key: Text,
  change: Amount,
  from: Int,
  time: Int,
) -> Bool {
  claim if plan.get(key) is none and time >= from { result }

  is_promised = plan.earliest_fit(change, from) is some(earliest) and time >= earliest
  is_accepted(plan, key, time, change) == is_promised
}

// Whatever a batch asks for, and whether or not it's refused, nobody goes short or overflows.
pub fn no_batch_breaks_a_limit(
  limits: Limits,
  opening: Int,
  batches: [List<Edit<Text>>],
  time: Int,
) -> Bool {
  claim if succeeds { result }

  var plan = Plan<Text>.new(limits, opening)
  for batch in batches {
    plan.apply(batch) catch _ {}
  }

  in_force = plan.limits_at(time)
  in_force.floor <= plan.level_at(time) <= in_force.ceiling
}

// A new plan has nothing in it, and stays at its opening level and limits.
pub fn a_new_plan_is_empty(limits: Limits, opening: Int, time: Int) -> Bool {
  claim if succeeds { result }

  plan = Plan<Text>.new(limits, opening)
  plan.size() == 0
    and plan.entries().is_empty()
    and plan.level_at(time) == opening
    and plan.limits_at(time) == limits
}

// An entry counts once, from its own time on, and never earlier.
pub fn an_addition_counts_once(edit plan: Plan<Text>, entry: Entry<Text>, time: Int) -> Bool {
  claim if succeeds { result }

  before = plan.level_at(time)
  plan.add(entry.key, entry.time, entry.change)
  plan.level_at(time) == if time < entry.time { i128(before) } else { before + entry.change }
}

// A mistake can always be taken back, and leaves no trace in the level.
pub fn an_addition_can_be_undone(edit plan: Plan<Text>, entry: Entry<Text>, time: Int) -> Bool {
  claim succeeds and result

  before = plan.level_at(time)
  plan.add(entry.key, entry.time, entry.change) catch _ { return true }

  // Removing it restores each level, and leaves each limit.
  prove every at: Int {
    plan.level_after([:remove(entry.key)], at) == (old plan).level(at)
  }

  prove every side: Side, at: Int {
    plan.limit_after([:remove(entry.key)], side, at) == (old plan).limit(side, at)
  }

  plan.remove(entry.key)
  plan.level_at(time) == before
}

// So can a move, and the entry comes back whole.
pub fn a_move_can_be_undone(edit plan: Plan<Text>, key: Text, time: Int) -> Bool {
  claim succeeds and result

  before = plan.get(key) else return true
  plan.reschedule(key, time) catch _ { return true }

  // Moving it back restores each level.
  prove every at: Int {
    plan.level_after([:reschedule(key, before.time)], at) == (old plan).level(at)
  }

  plan.check([:reschedule(key, before.time)])
  plan.reschedule(key, before.time)
  plan.get(key) == before and plan.entries().has(before)
}

// A floor changes only the floor, and only at its own times. A refused one changes nothing.
pub fn a_floor_changes_nothing_else(
  edit plan: Plan<Text>,
  first: Int,
  last: Int,
  floor: Int,
  time: Int,
) -> Bool {
  claim result

  (level, limits) = (plan.level_at(time), plan.limits_at(time))
  var expected = if first <= time <= last { Limits { ..limits, floor } } else { limits }
  plan.set_floor(first, last, floor) catch _ { expected = limits }
  plan.limits_at(time) == expected and plan.level_at(time) == level
}

pub fn a_ceiling_changes_nothing_else(
  edit plan: Plan<Text>,
  first: Int,
  last: Int,
  ceiling: Int,
  time: Int,
) -> Bool {
  claim result

  (level, limits) = (plan.level_at(time), plan.limits_at(time))
  var expected = if first <= time <= last { Limits { ..limits, ceiling } } else { limits }
  plan.set_ceiling(first, last, ceiling) catch _ { expected = limits }
  plan.limits_at(time) == expected and plan.level_at(time) == level
}

// Holding back a reserve never makes room for more, as a dummy entry would.
pub fn a_reserve_lets_no_more_in(
  edit plan: Plan<Text>,
  first: Int,
  last: Int,
  floor: Int,
  time: Int,
) -> Bool {
  claim if succeeds { result }

  before = plan.largest_deposit(time)
  plan.set_floor(first, last, floor)
  plan.largest_deposit(time) == before
}

// Closing the past changes nothing that a planner can ask about a later time.
pub fn closing_keeps_the_future(
  edit plan: Plan<Text>,
  last: Int,
  time: Int,
  change: Amount,
) -> Bool {
  claim if time > last { result }

  before = plan
  _ = plan.close_up_to(last)
  prove if time > last {
    plan.largest_withdrawal(time) == before.largest_withdrawal(time)
  }

  prove if time > last { plan.largest_deposit(time) == before.largest_deposit(time) }
  prove if time > last {
    plan.earliest_fit(change, time) == before.earliest_fit(change, time)
  }

  plan.level_at(time) == before.level_at(time)
    and plan.limits_at(time) == before.limits_at(time)
    and plan.largest_withdrawal(time) == before.largest_withdrawal(time)
    and plan.largest_deposit(time) == before.largest_deposit(time)
    and plan.earliest_fit(change, time) == before.earliest_fit(change, time)
}

// Each entry ends up in the archive or in the plan, and never in both. No other turns up in either.
pub fn closing_loses_no_entry(edit plan: Plan<Text>, last: Int, entry: Entry<Text>) -> Bool {
  claim result

  was_held = plan.get(entry.key) == entry
  archive = plan.close_up_to(last)
  is_held = plan.get(entry.key) == entry
  if was_held { archive.has(entry) != is_held } else { not archive.has(entry) and not is_held }
}

// Whatever plan is closed, and up to whatever time, nobody then goes short or overflows.
pub fn any_plan_closes(edit plan: Plan<Text>, last: Int, time: Int) -> Bool {
  claim result

  _ = plan.close_up_to(last)
  in_force = plan.limits_at(time)
  in_force.floor <= plan.level_at(time) <= in_force.ceiling
}

// Saving and loading any plan works, and gives the same plan.
pub fn a_saved_plan_loads(plan: Plan<Text>, key: Text, time: Int) -> Bool {
  claim succeeds and result

  loaded = Plan<Text>.load(plan.save())
  loaded.limits == plan.limits
    and loaded.opening == plan.opening
    and loaded.get(key) == plan.get(key)
    and loaded.level_at(time) == plan.level_at(time)
    and loaded.limits_at(time) == plan.limits_at(time)
}

// So does the older way, with four pieces and one batch, if `Plan.new` takes the opening level.
pub fn a_plan_saved_in_pieces_loads(plan: Plan<Text>, key: Text, time: Int) -> Bool {
  claim succeeds == plan.limits.allows(plan.opening)
  claim if succeeds { result }

  entries = plan.entries()
  stretches = plan.limits_between(Int.min_value(), Int.max_value())
  var edits = entries.map(entry => Edit<Text>.add(entry.key, entry.time, entry.change))
  var loaded = Plan<Text>.new(plan.limits, plan.opening)
  proof adds_each_entry(loaded, entries, edits)
  push_settings(plan, loaded, stretches, edit edits)
  loaded.apply(edits)
  loaded.get(key) == plan.get(key)
    and loaded.level_at(time) == plan.level_at(time)
    and loaded.limits_at(time) == plan.limits_at(time)
}

// A user's release proves much of the package again for its own type of key. This has those proofs
// tried here for a record, so that one which only works for simple keys is noticed.
pub data OrderLine { order: Text, line: Int }

OrderLine is Ordered

pub fn apply_with_record_keys(edit plan: Plan<OrderLine>, edits: [Edit<OrderLine>]) {
  claim succeeds == (old plan).accepts(edits)

  plan.apply(edits)
}

pub fn close_with_record_keys(edit plan: Plan<OrderLine>, last: Int) -> List<Entry<OrderLine>> {
  claim plan.opening == (old plan).level(last)

  plan.close_up_to(last)
}

pub fn reload_with_record_keys(plan: Plan<OrderLine>) -> Plan<OrderLine> {
  claim succeeds

  Plan<OrderLine>.load(plan.save())
}
