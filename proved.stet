// Laws about several calls, stated with nothing but the calls that a user makes. This file is only
// here for its proofs, and users can't import it. Its keys are Texts, so that the package is proved
// for those as well as for Ints.

import ./levels { Amount, Edit, Entry, Limits, Plan }

fn is_accepted(plan: Plan<Text>, key: Text, time: Int, change: Amount) -> Bool {
  var trial = copy plan
  trial.add(key, time, change) catch _ { return false }
  true
}

pub fn the_largest_withdrawal_is_exact(plan: Plan<Text>, key: Text, time: Int) -> Bool {
  claim if plan.get(key) is none { result }

  most = plan.largest_withdrawal(time)
  is_accepted(plan, key, time, -most) and not is_accepted(plan, key, time, -most - 1)
}

pub fn the_largest_deposit_is_exact(plan: Plan<Text>, key: Text, time: Int) -> Bool {
  claim if plan.get(key) is none { result }

  most = plan.largest_deposit(time)
  is_accepted(plan, key, time, most) and not is_accepted(plan, key, time, most + 1)
}

pub fn nothing_fits_before_the_earliest_fit(
  plan: Plan<Text>,
  key: Text,
  change: Amount,
  from: Int,
  time: Int,
) -> Bool {
  claim if plan.get(key) is none and time >= from { result }

  is_promised = plan.earliest_fit(change, from) is some(earliest) and time >= earliest
  is_accepted(plan, key, time, change) == is_promised
}

// Whatever a batch asks for, and whether or not it's refused, nobody goes short or overflows.
pub fn no_batch_breaks_a_limit(
  limits: Limits,
  opening: Int,
  batches: [List<Edit<Text>>],
  time: Int,
) -> Bool {
  claim if succeeds { result }

  var plan = Plan<Text>.new(limits, opening)
  for batch in batches {
    plan.apply(batch) catch _ {}
  }

  in_force = plan.limits_at(time)
  in_force.floor <= plan.level_at(time) <= in_force.ceiling
}

// A new plan has nothing in it, and stays at its opening level.
pub fn a_new_plan_is_empty(limits: Limits, opening: Int, time: Int) -> Bool {
  claim if succeeds { result }

  plan = Plan<Text>.new(limits, opening)
  plan.size() == 0 and plan.entries().is_empty() and plan.level_at(time) == opening
}

// An entry counts once, from its own time on, and never earlier.
pub fn an_addition_counts_once(edit plan: Plan<Text>, entry: Entry<Text>, time: Int) -> Bool {
  claim if succeeds { result }

  before = plan.level_at(time)
  plan.add(entry.key, entry.time, entry.change)
  plan.level_at(time) == if time < entry.time { i128(before) } else { before + entry.change }
}

// A mistake can always be taken back, and leaves no trace in the level.
pub fn an_addition_can_be_undone(edit plan: Plan<Text>, entry: Entry<Text>, time: Int) -> Bool {
  claim succeeds and result

  before = plan.level_at(time)
  plan.add(entry.key, entry.time, entry.change) catch _ { return true }
  plan.remove(entry.key)
  plan.level_at(time) == before
}

// So can a move, and the entry comes back whole.
pub fn a_move_can_be_undone(edit plan: Plan<Text>, key: Text, time: Int) -> Bool {
  claim succeeds and result

  before = plan.get(key) else return true
  plan.reschedule(key, time) catch _ { return true }

  // Moving it back restores each level.
  prove every at: Int {
    plan.level_after([:reschedule(key, before.time)], at) == (old plan).level(at)
  }

  plan.check([:reschedule(key, before.time)])
  plan.reschedule(key, before.time)
  plan.get(key) == before and plan.entries().has(before)
}

// README.md's way to save and load a plan always works, and gives the same entries and levels.
pub fn a_saved_plan_loads(plan: Plan<Text>, key: Text, time: Int) -> Bool {
  claim succeeds and result

  entries = plan.entries()
  edits = entries.map(entry => Edit<Text>.add(entry.key, entry.time, entry.change))
  var loaded = Plan<Text>.new(plan.limits, plan.opening)
  proof adds_each_entry(loaded, entries, edits)
  loaded.apply(edits)
  loaded.get(key) == plan.get(key) and loaded.level_at(time) == plan.level_at(time)
}

// What a batch of additions, each with a key of its own, would leave in an empty plan.
proof fn adds_each_entry(empty: Plan<Text>, entries: [Entry<Text>], edits: [Edit<Text>]) {
  require every key: Text { empty.get(key) is none }
  require every time: Int { empty.level(time) == empty.opening }
  require edits.size == entries.size
  require every index, entry in entries {
    edits[index] == :add(entry.key, entry.time, entry.change)
  }

  require every j in 0..entries.size {
    every i in 0..j { entries[i].key != entries[j].key }
  }

  claim empty.is_well_formed(edits)
  claim every entry in entries { empty.entry_after(edits, entry.key) == entry }
  claim every key: Text {
    if empty.entry_after(edits, key) is some(entry) { entry.key == key and entries.has(entry) }
  }

  claim every time: Int {
    empty.level_after(edits, time) == empty.opening + entries.sum(entry => entry.change_by(time))
  }

  if entries.size > 0 {
    adds_each_entry(empty, entries[..entries.size - 1], edits[..edits.size - 1])
  }
}

// A user's release proves much of the package again for its own type of key. This has those proofs
// tried here for a record, so that one which only works for simple keys is noticed.
pub data OrderLine { order: Text, line: Int }

OrderLine is Ordered

pub fn apply_with_record_keys(edit plan: Plan<OrderLine>, edits: [Edit<OrderLine>]) {
  claim succeeds == (old plan).accepts(edits)

  plan.apply(edits)
}
