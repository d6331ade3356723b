// Compares a Plan with a plain list of entries, written from SPEC.md, that tries every day in turn.

import levels { Breach, Edit, Entry, Limits, Plan, Refusal }
import random

const last_day = 7

// The ranges are small so that keys and days collide, and so that the limits often matter.
type Name = Int where 0 <= it <= 11
type Day = Int where 0 <= it <= last_day
type Small = Int where -6 <= it <= 6
type Margin = Int where 0 <= it <= 12

// A pick stands for one of the keys that are in use.
type Step =
  | add(Name, Day, Small)
  | remove(Name)
  | reschedule(Name, Day)
  | remove_pick(Name)
  | reschedule_pick(Name, Day)

data Model { limits: Limits, opening: Int, entries: List<Entry<Int>> = [] }

fn Model.level_at(self, day: Int) -> i128 {
  @opening + @entries.filter(entry => entry.time <= day).sum(entry => entry.change)
}

// Returns why the batch is refused, or else makes it.
fn Model.apply(edit self, edits: [Edit<Int>]) -> Refusal<Int>? {
  var next = copy self
  for step in edits {
    match step {
      :add(key, time, change) => {
        if next.entries.any(entry => entry.key == key) { return :duplicate_key(key) }
        next.entries.push(Entry { key, time, change })
      }
      :remove(key) => {
        at = next.entries.find_where(entry => entry.key == key) else return :unknown_key(key)
        _ = next.entries.remove(at)
      }
      :reschedule(key, time) => {
        at = next.entries.find_where(entry => entry.key == key) else return :unknown_key(key)
        next.entries[at].time = time
      }
    }
  }

  for time in -1..=last_day + 1 {
    level = next.level_at(time)
    if level < @limits.floor { return :below_floor(Breach { time, level }) }
    if level > @limits.ceiling { return :above_ceiling(Breach { time, level }) }
  }

  self = next
  none
}

fn Model.accepts(self, day: Int, change: i128) -> Bool {
  var trial = copy self
  trial.apply([:add(-1, day, change)]) is none
}

fn Model.edit_for(self, step: Step) -> Edit<Int> {
  match step {
    :add(key, day, change) => :add(key, day, change)
    :remove(key) => :remove(key)
    :reschedule(key, day) => :reschedule(key, day)
    :remove_pick(pick) => :remove(@picked(pick))
    :reschedule_pick(pick, day) => :reschedule(@picked(pick), day)
  }
}

fn Model.picked(self, pick: Name) -> Int {
  if @entries.is_empty() { pick } else { @entries[pick % @entries.size].key }
}

// A batch of one goes through the method for that edit.
fn refusal_of(edit plan: Plan<Int>, edits: [Edit<Int>]) -> Refusal<Int>? {
  {
    match edits {
      [:add(key, time, change)] => plan.add(key, time, change)
      [:remove(key)] => plan.remove(key)
      [:reschedule(key, time)] => plan.reschedule(key, time)
      else => plan.apply(edits)
    }
  } catch refusal {
    return refusal
  }

  none
}

fn forecast_of(plan: Plan<Int>, edits: [Edit<Int>]) -> Refusal<Int>? {
  plan.check(edits) catch refusal { return refusal }
  none
}

fn expect_same(plan: Plan<Int>, model: Model, change: Small) {
  expect plan.size() == model.entries.size
  expect plan.entries() == model.entries.sorted_by(entry => (entry.time, entry.key))
  expect model.entries.all(entry => plan.get(entry.key) == entry)

  var earliest: Int? = none
  for day in reverse -1..=last_day + 1 {
    expect plan.level_at(day) == model.level_at(day)

    withdrawal = plan.largest_withdrawal(day)
    expect model.accepts(day, -withdrawal) and not model.accepts(day, -withdrawal - 1)
    deposit = plan.largest_deposit(day)
    expect model.accepts(day, deposit) and not model.accepts(day, deposit + 1)

    if model.accepts(day, change) { earliest = day }
    expect plan.earliest_fit(change, day) == earliest
  }
}

// Most batches are short, since a long random one nearly always misuses a key.
type BatchSize = Int where 1 <= it <= 4

test "a plan agrees with a plain list" (
  opening: Small,
  below: Margin,
  above: Margin,
  steps: List<(Step, BatchSize, Small)>,
) {
  limits = Limits { floor: opening - below, ceiling: opening + above }
  var plan = Plan<Int>.new(limits, opening), model = Model { limits, opening }
  var batch = List<Edit<Int>>()
  for (step, batch_size, probe) in steps {
    batch.push(model.edit_for(step))
    if batch.size < batch_size { continue }

    expected = model.apply(batch)
    expect forecast_of(plan, batch) == expected
    expect refusal_of(edit plan, batch) == expected
    expect_same(plan, model, probe)
    batch.clear()
  }
}

test "a long run with a deep tree agrees with a plain list" {
  set_time_limit(120s)
  limits = Limits { floor: -15, ceiling: 20 }
  var plan = Plan<Int>.new(limits), model = Model { limits, opening: 0 }, rng = random.new(1)
  for round in 0..1500 {
    var batch = List<Edit<Int>>()
    for _ in 0..=rng.below(3) {
      (key, day) = (rng.below(200), rng.below(last_day + 1))
      batch.push(
        if plan.get(key) is none {
          :add(key, day, rng.below(13) - 6)
        } else if rng.below(3) == 0 {
          :remove(key)
        } else {
          :reschedule(key, day)
        }
      )
    }

    expect refusal_of(edit plan, batch) == model.apply(batch)
    if round % 25 == 0 { expect_same(plan, model, rng.below(13) - 6) }
  }

  expect plan.size() > 100
}
