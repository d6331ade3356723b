// An ordered map of dated gains and losses, whose running level stays between a floor and a
// ceiling. Either limit can change over time.
//
// A time is an Int in any unit. The level at a time is the opening level plus every change at or
// before that time, so changes at the same time count together.

pub module

// This file has the public types and calls. Their claims are written in the terms of rules.stet,
// and the other parts do their private work.
part batches, offsets, rules, saving, proofs/levels

import json { Json }
import ./budget
import ./forecast
import ./ledger { Dated, Draft, Ledger, Setting }
import ./settings { add_shifts }
import ./span { Span }
import ./tracks { Side }
import ./tree

// A gain, or a loss if it's negative. Any Int is one.
pub type Amount = tree.Amount

// A key, a time and a change.
pub type Entry<K> = tree.Entry<K>

// The level may touch either limit.
pub data Limits { floor: Int, ceiling: Int }

// The limits in force from one time to another, including both.
pub data Stretch { first: Int, last: Int, floor: Int, ceiling: Int }

pub type Plan<K: Key + Ordered + Copy + Owned> {
  // The limits that the plan was made with, which apply wherever no others were set.
  pub readonly limits: Limits,

  // The level before the first entry. Only closing the plan changes it, and may take it outside
  // `limits`.
  pub readonly opening: Int,
  ledger: Ledger<K>,
}
  claim @limits.floor <= @limits.ceiling
  claim every time: Int { @allows(time, @level(time)) }
  claim every side: Side, time: Int { Int.min_value() <= @limit(side, time) <= Int.max_value() }
  claim every method { @limits == old @limits }
  claim every method except [close_up_to] { @opening == old @opening }
  claim every method {
    if fails { identical(self, old self) }
  }

// All that a plan is, at one moment. The limits are those that it was made with.
pub data Saved<K: Key + Ordered + Copy + Owned> {
  limits: Limits,
  opening: Int,
  entries: List<Entry<K>>,
  stretches: List<SavedStretch>,
}

pub Saved<K: Key + Ordered + Copy + Owned + Json> is Json { is_saved = true }

// A Stretch that has no first time if it's from the first possible one, and no last if it's for
// ever. A JSON tool that keeps numbers as doubles would round those two out of range.
pub data SavedStretch { first: Int?, last: Int?, floor: Int, ceiling: Int }

// One step of a batch. Each case does what the method of the same name does.
pub type Edit<K> =
  | add(K, Int, Amount)
  | remove(K)
  | reschedule(K, Int)
  | set_floor(Int, Int, Int)
  | set_ceiling(Int, Int, Int)

// The opening level isn't within the limits. No level is, if the floor is above the ceiling.
pub data BadOpening { limits: Limits, opening: Int }

BadOpening is Shown {
  fn text(self) -> Text {
    "the opening level {@opening} isn't between the floor {@limits.floor} and the ceiling {@limits.ceiling}"
  }
}

// The first time at which an edit would break a limit, the level that it would leave there, and the
// value that the broken limit would have then.
pub data Breach { time: Int, level: i128, limit: Int }

pub type Refusal<K> =
  | below_floor(Breach)
  | above_ceiling(Breach)
  | duplicate_key(K)
  | unknown_key(K)
  | backward_times(Int, Int)  // A setting's first time, and its last, which is earlier.

Refusal<K: Shown> is Shown {
  fn text(self) -> Text {
    match self {
      :below_floor(breach) =>
        "the level would be {breach.level} at time {breach.time}, below the floor"
      :above_ceiling(breach) =>
        "the level would be {breach.level} at time {breach.time}, above the ceiling"
      :duplicate_key(key) => "there's already an entry with the key {key}"
      :unknown_key(key) => "there's no entry with the key {key}"
      :backward_times(first, last) => "the first time, {first}, is after the last, {last}"
    }
  }
}

// A plan with no entries, whose level is the opening level at every time.
pub fn Plan.new(limits: Limits, opening: Int = 0) -> Plan<K> fails BadOpening {
  claim never panics
  claim terminates
  claim succeeds == limits.allows(opening)
  claim if fails bad { bad == BadOpening { limits, opening } }
  claim if succeeds {
    result.limits == limits and result.opening == opening and result.size() == 0
  }

  claim if succeeds {
    (every key: K { result.get(key) is none }) and every time: Int { result.level(time) == opening }
  }

  claim if succeeds {
    result.has_fixed_limits() and every time: Int { result.has_limits(time, limits) }
  }

  if not (limits.floor <= opening <= limits.ceiling) { fail BadOpening { limits, opening } }
  Plan { limits, opening, ledger: Ledger.new() }
}

// The number of entries.
pub fn Plan.size(self) -> Size {
  claim never panics
  claim terminates
  claim result == @entries().size

  @ledger.by_key.size
}

pub fn Plan.get(self, key: K) -> Entry<K>? {
  claim never panics
  claim terminates
  claim (result is not none) == @ledger.by_key.has(key)
  claim if result is some(entry) {
    entry.key == key and @ledger.by_key[key] == Dated { time: entry.time, change: entry.change }
  }

  dated = try @ledger.by_key.get(key)
  dated.with_key(key)
}

// Every entry, in order of time and then of key.
pub fn Plan.entries(self) -> List<Entry<K>> {
  claim never panics except ["deep recursion"]
  claim terminates
  claim every entry: Entry<K> { result.has(entry) == (@get(entry.key) == entry) }
  claim tree.is_in_order(result), result.size == @ledger.by_key.size
  claim every time: Int {
    @level(time) == @opening + result.sum(entry => entry.change_by(time))
  }

  @entries_between(Int.min_value(), Int.max_value())
}

// The entries from one time to another, including both, in order of time and then of key.
pub fn Plan.entries_between(self, from: Int, to: Int) -> List<Entry<K>> {
  claim never panics except ["deep recursion"]
  claim terminates
  claim if @has_fixed_limits() {
    tree.visits() <= budget.listing_ends * @log_size() + result.size
  }

  claim tree.visits() <= (budget.listing_ends + budget.walk * result.size) * @log_size()
  claim every entry: Entry<K> {
    result.has(entry) == (@get(entry.key) == entry and from <= entry.time <= to)
  }

  claim tree.is_in_order(result)

  @ledger.by_time.between(from, to)
}

// The level at a time, counting all of that time's changes.
pub fn Plan.level_at(self, time: Int) -> Int {
  claim never panics except ["deep recursion"]
  claim terminates
  claim tree.visits() <= budget.walk * @log_size()
  claim result == @level(time)
  claim @allows(time, result)

  Int(@opening + @ledger.by_time.total_at(:level, time))
}

// The limits in force at a time.
pub fn Plan.limits_at(self, time: Int) -> Limits {
  claim never panics except ["deep recursion"]
  claim terminates
  claim tree.visits() <= budget.limits * @log_size()
  claim @has_limits(time, result)

  @limits.at_offsets(@ledger.offset_at(:floor, time), @ledger.offset_at(:ceiling, time))
}

// The limits from one time to another, including both, as stretches in order. They cover exactly
// those times, and neighbors always differ in a limit.
pub fn Plan.limits_between(self, from: Int, to: Int) -> List<Stretch> {
  claim never panics except ["deep recursion"]
  claim terminates
  claim tree.visits() <= budget.listed_stretch * @log_size() * result.size
  claim if from > to { result.is_empty() } else { @lists_limits(result, from, to) }

  var stretches = List<Stretch>(), first = from
  if from > to { return stretches }
  loop {
    invariant from <= first <= to, @lists_limits(stretches, from, first - 1)
    invariant if stretches.last() is some(before) { not @has_limits(first, before.limits()) }
    invariant tree.visits() <= budget.listed_stretch * @log_size() * stretches.size
    decreases to - first

    Limits { floor, ceiling } = @limits_at(first)
    end = min(@ledger.end_of_stretch(:floor, first), @ledger.end_of_stretch(:ceiling, first))
    stretches.push(Stretch { first, last: min(end, to), floor, ceiling })
    if end >= to { return stretches }
    first = end + 1
  }
}

// The most that a new entry could take out at a time, without a shortage then or later.
pub fn Plan.largest_withdrawal(self, time: Int) -> Amount {
  claim never panics except ["deep recursion"]
  claim terminates
  claim tree.visits() <= 1 + budget.search * @log_size()
  claim result >= 0, @fits(time, -result), not @fits(time, -result - 1)

  @ledger.by_time.extremes(time, Int.max_value()).low - @allowed_reach().low
}

// The most that a new entry could put in at a time, without an overflow then or later.
pub fn Plan.largest_deposit(self, time: Int) -> Amount {
  claim never panics except ["deep recursion"]
  claim terminates
  claim tree.visits() <= 1 + budget.search * @log_size()
  claim result >= 0, @fits(time, result), not @fits(time, result + 1)

  @allowed_reach().high - @ledger.by_time.extremes(time, Int.max_value()).high
}

// The earliest time, at or after `from`, at which a new entry with this change would be accepted,
// or none if it never would. A withdrawal is a negative change. It fits at every later time too.
pub fn Plan.earliest_fit(self, change: Amount, from: Int) -> Int? {
  claim never panics except ["deep recursion"]
  claim terminates
  claim tree.visits() <= 1 + budget.search * @log_size()
  claim if result is some(earliest) { earliest >= from }
  claim every time: Int {
    if time >= from {
      @fits(time, change) == (result is some(earliest) and time >= earliest)
    }
  }

  allowed = @allowed_reach().minus(Span.only(change))
  last_breach = @ledger.by_time.last_outside(from, Int.max_value(), allowed) else return from
  last_breach.checked_add(1)
}

// Adds an entry under a new key.
pub fn Plan.add(edit self, key: K, time: Int, change: Amount) fails Refusal<K> {
  claim never panics except ["deep recursion"]
  claim terminates
  claim tree.visits() <= (old self).max_visits(1)
  claim succeeds == ((old self).get(key) is none and (old self).fits(time, change))
  claim if fails refusal { (old self).explains([:add(key, time, change)], refusal) }
  claim @keeps_limits(old self)
  claim if succeeds {
    @get(key) == Entry { key, time, change } and @keeps_others(old self, key)
  }

  @apply([:add(key, time, change)])
}

// Removes an entry. That can be refused too, if later entries depend on it.
pub fn Plan.remove(edit self, key: K) fails Refusal<K> {
  claim never panics except ["deep recursion"]
  claim terminates
  claim tree.visits() <= (old self).max_visits(1)
  claim succeeds == (old self).accepts([:remove(key)])
  claim if fails refusal { (old self).explains([:remove(key)], refusal) }
  claim @keeps_limits(old self)
  claim if succeeds { @get(key) is none and @keeps_others(old self, key) }

  @apply([:remove(key)])
}

// Moves an entry to another time.
pub fn Plan.reschedule(edit self, key: K, time: Int) fails Refusal<K> {
  claim never panics except ["deep recursion"]
  claim terminates
  claim tree.visits() <= (old self).max_visits(1)
  claim succeeds == (old self).accepts([:reschedule(key, time)])
  claim if fails refusal { (old self).explains([:reschedule(key, time)], refusal) }
  claim @keeps_limits(old self)
  claim if succeeds {
    (old self).get(key) is some(before)
      and @get(key) == Entry { key, time, change: before.change }
      and @keeps_others(old self, key)
  }

  @apply([:reschedule(key, time)])
}

// Replaces the floor from one time to another, including both. It may be higher or lower.
pub fn Plan.set_floor(edit self, first: Int, last: Int, floor: Int) fails Refusal<K> {
  claim never panics except ["deep recursion"]
  claim terminates
  claim succeeds
    == (first <= last and every time in first..=last { (old self).level(time) >= floor })
  claim if fails refusal {
    (old self).explains([:set_floor(first, last, floor)], refusal)
  }

  claim @keeps_entries(old self)
  claim if succeeds {
    every side: Side, time: Int {
      @limit(side, time)
        == if side is :floor and first <= time <= last {
          floor
        } else {
          (old self).limit(side, time)
        }
    }
  }

  @apply([:set_floor(first, last, floor)])
}

// Replaces the ceiling from one time to another, including both. It may be higher or lower.
pub fn Plan.set_ceiling(edit self, first: Int, last: Int, ceiling: Int) fails Refusal<K> {
  claim never panics except ["deep recursion"]
  claim terminates
  claim succeeds
    == (first <= last and every time in first..=last { (old self).level(time) <= ceiling })
  claim if fails refusal {
    (old self).explains([:set_ceiling(first, last, ceiling)], refusal)
  }

  claim @keeps_entries(old self)
  claim if succeeds {
    every side: Side, time: Int {
      @limit(side, time)
        == if side is :ceiling and first <= time <= last {
          ceiling
        } else {
          (old self).limit(side, time)
        }
    }
  }

  @apply([:set_ceiling(first, last, ceiling)])
}

// Makes all of the edits, or none. Each edit sees the keys that those before it leave, and a later
// setting wins over an earlier one. The first edit to misuse a key or have backward times is
// reported. The limits only apply to the plan that the whole batch leaves.
pub fn Plan.apply(edit self, edits: [Edit<K>]) fails Refusal<K> {
  claim never panics except ["deep recursion"]
  claim terminates
  claim if sets_no_limit(edits) { tree.visits() <= (old self).max_visits(edits.size) }
  claim succeeds == (old self).accepts(edits)
  claim if fails refusal { (old self).explains(edits, refusal) }
  claim if succeeds {
    every key: K { @get(key) == (old self).entry_after(edits, key) }
  }

  claim if succeeds {
    every time: Int { @level(time) == (old self).level_after(edits, time) }
  }

  claim if succeeds {
    every side: Side, time: Int {
      @limit(side, time) == (old self).limit_after(edits, side, time)
    }
  }

  draft = @draft(edits)
  settings = @settings_in(edits)
  proof fits_max_visits(@ledger.size(), draft.size, edits.size)
  @check_limits(draft, settings)
  proof leaves_possible_limits(self, settings)
  @ledger.commit(draft)
  @ledger.set_offsets(settings)
  prove every side: Side, time: Int {
    @limit(side, time) == (old self).limit_with(settings, side, time)
  }
}

// Fails exactly as `apply` would, but never changes the plan.
pub fn Plan.check(self, edits: [Edit<K>]) fails Refusal<K> {
  claim never panics except ["deep recursion"]
  claim terminates
  claim if sets_no_limit(edits) { tree.visits() <= @max_visits(edits.size) }
  claim succeeds == @accepts(edits)
  claim if fails refusal { @explains(edits, refusal) }

  draft = @draft(edits)
  settings = @settings_in(edits)
  proof fits_max_visits(@ledger.size(), draft.size, edits.size)
  @check_limits(draft, settings)
}

// Closes the plan up to a time, including it, and hands back the entries until then, in order of
// time and then of key. The level at that time becomes the opening level, and the closed times go
// back to the limits that the plan was made with. If that level is past one of those, they keep the
// value that this limit had at that time instead.
pub fn Plan.close_up_to(edit self, last: Int) -> List<Entry<K>> {
  claim never panics except ["deep recursion"]
  claim terminates
  claim tree.visits() <= @max_closing_visits(old self)
  claim @opening == (old self).level(last)
  claim every time: Int { @level(time) == (old self).level(max(time, last)) }
  claim every side: Side, time: Int {
    @limit(side, time)
      == if time <= last {
        (old self).closed_limit(side, last)
      } else {
        (old self).limit(side, time)
      }
  }

  claim every key: K {
    @get(key) == if (old self).get(key) is some(entry) and entry.time > last { entry } else { none }
  }

  claim tree.is_in_order(result) and every entry: Entry<K> {
    result.has(entry) == ((old self).get(entry.key) == entry and entry.time <= last)
  }

  proof tree.bit_length_grows(@ledger.size(), @ledger.size() + budget.steps_per_closing)
  level = @level_at(last)

  // An offset of 0 puts a limit back to the one that the plan was made with.
  floor_offset = if level < @limits.floor { @ledger.offset_at(:floor, last) } else { 0 }
  ceiling_offset = if level > @limits.ceiling { @ledger.offset_at(:ceiling, last) } else { 0 }

  @opening = level
  @ledger.close_up_to(last, floor_offset, ceiling_offset)
}

// Returns the whole plan as one value, from which `load` makes the same plan again. Its entries are
// in order of time and then of key, and its stretches cover all time, in order.
pub fn Plan.save(self) -> Saved<K> {
  claim never panics except ["deep recursion"]
  claim terminates
  claim @matches(result), result.is_well_formed()
  claim tree.is_in_order(result.entries)
  claim @lists_limits(
    result.stretches.map(stretch => stretch.in_full()),
    Int.min_value(),
    Int.max_value(),
  )
  claim every stretch in result.stretches {
    stretch.first != Int.min_value() and stretch.last != Int.max_value()
  }

  stretches = @limits_between(Int.min_value(), Int.max_value()).map(stretch => stretch.saved())
  proof lists_each_limit(self, stretches, Int.max_value())
  Saved { limits: @limits, opening: @opening, entries: @entries(), stretches }
}

// Makes the plan that was saved. A value that's been altered is judged as one batch, of its entries
// and then its stretches. The plan's own limits apply at any time that no stretch covers.
pub fn Plan.load(saved: Saved<K>) -> Plan<K> fails BadOpening | Refusal<K> {
  claim never panics except ["deep recursion"]
  claim terminates
  claim succeeds == (saved.limits.floor <= saved.limits.ceiling and saved.is_acceptable())
  claim if fails BadOpening(bad) {
    saved.limits.floor > saved.limits.ceiling
      and bad == BadOpening { limits: saved.limits, opening: saved.opening }
  }

  claim if fails Refusal(refusal) { saved.explains(refusal) }
  claim if succeeds { result.matches(saved) }

  (limits, opening) = (saved.limits, saved.opening)
  if limits.floor > limits.ceiling { fail BadOpening { limits, opening } }
  var plan = Plan<K>.with_temporary_limits(limits, opening)
  plan.apply(plan.edits_to_load(saved))
  plan
}
