// Compares a Plan with a plain list of entries and settings, written from the rules, that tries
// each time in turn.

import levels {
  Amount, BadOpening, Breach, Edit, Entry, Limits, Plan, Refusal, Saved, SavedStretch, Stretch,
}
import random
import ./helpers/reloading { reloaded }
import ./helpers/tank { least, most }

const last_day = 7

// The ranges are small so that keys and days collide, and so that the limits often matter.
type Name = Int where 0 <= it <= 11
type Day = Int where 0 <= it <= last_day
type Small = Int where -6 <= it <= 6
type Margin = Int where 0 <= it <= 12

// A pick stands for one of the keys that are in use. A setting has two times, which may be
// backward.
type Step =
  | add(Name, Day, Small)
  | remove(Name)
  | reschedule(Name, Day)
  | remove_pick(Name)
  | reschedule_pick(Name, Day)
  | set_floor(Day, Day, Day)
  | set_ceiling(Day, Day, Day)

// The times, changes and limits that the Days and Smalls in some steps stand for.
data Scale { times: List<Int>, changes: List<Amount>, limits: List<Int> }

fn small_scale() -> Scale {
  Scale {
    times: List.filled_by(last_day + 1, day => Int(day)),
    changes: List.filled_by(13, index => Amount(index - 6)),
    limits: [-14, -8, -3, -1, 0, 3, 8, 14],
  }
}

const edges: List<Int> = [least, least + 1, -1, 0, 1, most - 2, most - 1, most]

// Each change but the two largest takes a level from one of the edges to another.
fn extreme_scale() -> Scale {
  gains: List<Amount> = [1, (1 << 63) - 1, 1 << 63, (1 << 64) - 2, (1 << 64) - 1, 1 << 64]
  Scale {
    times: edges,
    changes: gains.reversed().map(gain => Amount(-gain)) + [0] + gains,
    limits: edges,
  }
}

fn Scale.change(self, small: Small) -> Amount { @changes[small + 6] }

// The times that an entry can have, and those on either side of them, in order.
fn Scale.times_to_try(self) -> List<Int> {
  var times = @times.flat_map(time => [-1, 0, 1].filter_map(step => time.checked_add(step)))
  times.sort()
  times.dedup()
  times
}

data Setting { first: Int, last: Int, value: Int }

data Model {
  limits: Limits,
  opening: Int,
  times: List<Int>,
  entries: List<Entry<Int>> = [],
  floors: List<Setting> = [],
  ceilings: List<Setting> = [],
}

fn Model.limits_at(self, day: Int) -> Limits {
  Limits {
    floor: @floors.last_where(set => set.first <= day <= set.last)?.value else @limits.floor,
    ceiling: @ceilings.last_where(set => set.first <= day <= set.last)?.value else @limits.ceiling,
  }
}

fn Model.limits_between(self, from: Int, to: Int) -> List<Stretch> {
  var stretches = List<Stretch>()
  for time in @times.filter(time => from <= time <= to) {
    Limits { floor, ceiling } = @limits_at(time)
    if edit stretches.last() is some(before) {
      if before.floor == floor and before.ceiling == ceiling { continue }
      before.last = time - 1
    }

    stretches.push(Stretch { first: time, last: to, floor, ceiling })
  }

  stretches
}

fn Model.level_at(self, day: Int) -> i128 {
  @opening + @entries.filter(entry => entry.time <= day).sum(entry => entry.change)
}

// Returns why the batch is refused, or else makes it.
fn Model.apply(edit self, edits: [Edit<Int>]) -> Refusal<Int>? {
  var next = copy self
  for step in edits {
    match step {
      :add(key, time, change) => {
        if next.entries.any(entry => entry.key == key) { return :duplicate_key(key) }
        next.entries.push(Entry { key, time, change })
      }
      :remove(key) => {
        at = next.entries.find_where(entry => entry.key == key) else return :unknown_key(key)
        _ = next.entries.remove(at)
      }
      :reschedule(key, time) => {
        at = next.entries.find_where(entry => entry.key == key) else return :unknown_key(key)
        next.entries[at].time = time
      }
      :set_floor(first, last, value) => {
        if first > last { return :backward_times(first, last) }
        next.floors.push(Setting { first, last, value })
      }
      :set_ceiling(first, last, value) => {
        if first > last { return :backward_times(first, last) }
        next.ceilings.push(Setting { first, last, value })
      }
    }
  }

  if next.first_breach() is some(refusal) { return refusal }
  self = next
  none
}

fn Model.first_breach(self) -> Refusal<Int>? {
  for time in [least] + @times {
    level = @level_at(time)
    Limits { floor, ceiling } = @limits_at(time)
    if level < floor { return :below_floor(Breach { time, level, limit: floor }) }
    if level > ceiling {
      return :above_ceiling(Breach { time, level, limit: ceiling })
    }
  }

  none
}

fn Model.closed_up_to(self, day: Int) -> Model {
  (level, in_force) = (@level_at(day), @limits_at(day))
  var closed = Model {
    ..self,
    opening: Int(level),
    entries: @entries.filter(entry => entry.time > day),
    floors: later_parts(@floors, day),
    ceilings: later_parts(@ceilings, day),
  }

  if level > @limits.ceiling {
    closed.ceilings.push(Setting { first: least, last: day, value: in_force.ceiling })
  }

  if level < @limits.floor {
    closed.floors.push(Setting { first: least, last: day, value: in_force.floor })
  }

  closed
}

fn later_parts(settings: [Setting], day: Int) -> List<Setting> {
  settings
    .filter(set => set.last > day)
    .map(set => Setting { ..set, first: max(set.first, day + 1) })
}

fn Model.accepts(self, day: Int, change: i128) -> Bool {
  var trial = copy self
  trial.apply([:add(-1, day, change)]) is none
}

fn Model.edit_for(self, step: Step, scale: Scale) -> Edit<Int> {
  match step {
    :add(key, day, small) => :add(key, scale.times[day], scale.change(small))
    :remove(key) => :remove(key)
    :reschedule(key, day) => :reschedule(key, scale.times[day])
    :remove_pick(pick) => :remove(@picked(pick))
    :reschedule_pick(pick, day) => :reschedule(@picked(pick), scale.times[day])
    :set_floor(first, last, pick) =>
      :set_floor(scale.times[first], scale.times[last], scale.limits[pick])
    :set_ceiling(first, last, pick) =>
      :set_ceiling(scale.times[first], scale.times[last], scale.limits[pick])
  }
}

fn Model.picked(self, pick: Name) -> Int {
  if @entries.is_empty() { pick } else { @entries[pick % @entries.size].key }
}

// A batch of one goes through the method for that edit.
fn refusal_of(edit plan: Plan<Int>, edits: [Edit<Int>]) -> Refusal<Int>? {
  {
    match edits {
      [:add(key, time, change)] => plan.add(key, time, change)
      [:remove(key)] => plan.remove(key)
      [:reschedule(key, time)] => plan.reschedule(key, time)
      [:set_floor(first, last, value)] => plan.set_floor(first, last, value)
      [:set_ceiling(first, last, value)] => plan.set_ceiling(first, last, value)
      else => plan.apply(edits)
    }
  } catch refusal {
    return refusal
  }

  none
}

fn forecast_of(plan: Plan<Int>, edits: [Edit<Int>]) -> Refusal<Int>? {
  plan.check(edits) catch refusal { return refusal }
  none
}

fn expect_matches_model(plan: Plan<Int>, model: Model, change: Amount) {
  in_order = model.entries.sorted_by(entry => (entry.time, entry.key))
  expect plan.limits == model.limits and plan.opening == model.opening
  expect plan.size() == model.entries.size
  expect plan.entries() == in_order
  expect model.entries.all(entry => plan.get(entry.key) == entry)

  var earliest: Int? = none
  for day in reverse model.times {
    expect plan.level_at(day) == model.level_at(day)
    expect plan.limits_at(day) == model.limits_at(day)
    for to in model.times {
      expect plan.entries_between(day, to) == in_order.filter(entry => day <= entry.time <= to)
      expect plan.limits_between(day, to) == model.limits_between(day, to)
    }

    withdrawal = plan.largest_withdrawal(day)
    expect model.accepts(day, -withdrawal) and not model.accepts(day, -withdrawal - 1)
    deposit = plan.largest_deposit(day)
    expect model.accepts(day, deposit) and not model.accepts(day, deposit + 1)

    if model.accepts(day, change) { earliest = day }
    expect plan.earliest_fit(change, day) == earliest
  }
}

// A plan and its model, which are given the same calls and expected to give the same answers.
type Twins { plan: Plan<Int>, model: Model }

fn Twins.new(limits: Limits, opening: Int, times: [Int]) -> Twins {
  Twins { plan: Plan<Int>.new(limits, opening), model: Model { limits, opening, times } }
}

fn Twins.apply(edit self, batch: [Edit<Int>]) {
  expected = @model.apply(batch)
  expect forecast_of(@plan, batch) == expected
  expect refusal_of(edit @plan, batch) == expected
}

fn Twins.close_up_to(edit self, day: Int) {
  past = @model.entries.filter(entry => entry.time <= day)
  expect @plan.close_up_to(day) == past.sorted_by(entry => (entry.time, entry.key))
  @model = @model.closed_up_to(day)
  expect @model.first_breach() is none
}

// The change is the one whose earliest fit is compared.
fn Twins.expect_match(self, change: Amount) { expect_matches_model(@plan, @model, change) }

fn Twins.expect_match_reloaded(self, change: Amount) {
  expect_matches_model(reloaded(@plan), @model, change)
}

// Most batches are short, since a long random one nearly always misuses a key.
type BatchSize = Int where 1 <= it <= 4

type Steps = List<(Step, BatchSize, Small)>

// Takes the steps, closes the plan, and does both again with what's left.
fn expect_agreement(limits: Limits, opening: Int, scale: Scale, steps: Steps, closings: [Day; 2]) {
  var twins = Twins.new(limits, opening, scale.times_to_try())
  for day in closings {
    twins.take_steps(scale, steps)
    twins.close_up_to(scale.times[day])
    twins.expect_match(1)
    twins.expect_match_reloaded(-1)
  }
}

fn Twins.take_steps(edit self, scale: Scale, steps: Steps) {
  var batch = List<Edit<Int>>()
  for (step, batch_size, probe) in steps {
    batch.push(@model.edit_for(step, scale))
    if batch.size < batch_size { continue }

    @apply(batch)
    @expect_match(scale.change(probe))
    batch.clear()
  }

  @expect_match_reloaded(1)
}

test "a plan agrees with a plain list" (
  opening: Small,
  below: Margin,
  above: Margin,
  steps: Steps,
  closings: [Day; 2],
) {
  limits = Limits { floor: opening - below, ceiling: opening + above }
  expect_agreement(limits, opening, small_scale(), steps, closings)
}

test "they agree at the ends of every range" (picks: [Day; 3], steps: Steps, closings: [Day; 2]) {
  levels = picks.map(pick => edges[pick]).sorted()
  expect_agreement(
    Limits { floor: levels[0], ceiling: levels[2] },
    levels[1],
    extreme_scale(),
    steps,
    closings,
  )
}

test "they agree for any limits, times and changes" (
  numbers: [Int; 3],
  times: [Int; 8],
  changes: [Amount; 13],
  limits: [Int; 8],
  steps: Steps,
  closings: [Day; 2],
) {
  levels = numbers.sorted()
  scale = Scale { times: copy times[..], changes: copy changes[..], limits: copy limits[..] }
  expect_agreement(
    Limits { floor: levels[0], ceiling: levels[2] },
    levels[1],
    scale,
    steps,
    closings,
  )
}

// Few of each, since a long list nearly always repeats a key or breaks a limit.
type SavedEntries = List<(Name, Day, Small)> where it.size <= 3
type SavedStretches = List<(Day?, Day?, Day, Day)> where it.size <= 3

test "any value is loaded or refused as the plain list takes its batch" (
  picks: [Day; 3],
  entries: SavedEntries,
  stretches: SavedStretches,
) {
  scale = each(small_scale(), extreme_scale())
  (times, levels) = (scale.times, scale.limits)
  limits = Limits { floor: levels[picks[0]], ceiling: levels[last_day - picks[1]] }
  opening = levels[picks[2]]

  var saved = Saved<Int> { limits, opening, entries: [], stretches: [] }, batch = List<Edit<Int>>()
  for (key, day, small) in entries {
    saved.entries.push(Entry { key, time: times[day], change: scale.change(small) })
    batch.push(:add(key, times[day], scale.change(small)))
  }

  for (from, to, low, high) in stretches {
    (first, last) = (from.map(day => times[day]), to.map(day => times[last_day - day]))
    (floor, ceiling) = (levels[low], levels[last_day - high])
    saved.stretches.push(SavedStretch { first, last, floor, ceiling })
    batch.push(:set_floor(first else least, last else most, floor))
    batch.push(:set_ceiling(first else least, last else most, ceiling))
  }

  var model = Model { limits, opening, times: scale.times_to_try() }
  if limits.floor > limits.ceiling {
    expect Plan<Int>.load(saved) fails BadOpening { .. }
  } else if model.apply(batch) is some(expected) {
    _ = Plan<Int>.load(saved) catch Refusal(refusal) {
      expect refusal == expected
      return
    }

    panic("a bad value was loaded")
  } else {
    expect_matches_model(Plan<Int>.load(saved), model, 1)
  }
}

// Plays some rounds, with the same random numbers each time, and returns the plan that they leave.
// It has to match its model after it's saved and loaded too.
fn long_run<E>(
  take twins: Twins,
  rounds: Int,
  play: fn(edit Twins, edit random.Rng, Int) fails E,
) -> Plan<Int> {
  var rng = random.new(1)
  for round in 0..rounds { play(edit twins, edit rng, round) }
  twins.expect_match_reloaded(1)
  twins.plan
}

test "a long run with a deep tree agrees with a plain list" {
  set_time_limit(120s)
  start = Twins.new(Limits { floor: -15, ceiling: 20 }, 0, small_scale().times_to_try())
  plan = long_run(start, 1500, (edit twins, edit rng, round) => {
    var batch = List<Edit<Int>>()
    for _ in 0..=rng.below(3) {
      (key, day) = (rng.below(200), rng.below(last_day + 1))
      batch.push(
        if twins.plan.get(key) is none {
          :add(key, day, rng.below(13) - 6)
        } else if rng.below(3) == 0 {
          :remove(key)
        } else {
          :reschedule(key, day)
        }
      )
    }

    twins.apply(batch)
    if round % 25 == 0 { twins.expect_match(rng.below(13) - 6) }
  })

  expect plan.size() > 100
}

// Most of the generated steps above are refused at this scale, so their plans stay small. Here a
// batch can add a change along with its opposite, so the totals of subtrees go far past any Int.
test "a long run at the ends of every range agrees with a plain list" {
  set_time_limit(120s)
  (limits, scale) = (Limits { floor: least, ceiling: most }, extreme_scale())
  start = Twins.new(limits, each(least, 0, most), scale.times_to_try())
  plan = long_run(start, 400, (edit twins, edit rng, round) => {
    (time, change) = (scale.times[rng.below(last_day + 1)], scale.change(rng.below(13) - 6))
    key = rng.choice(twins.model.entries)?.key else 0

    // A pair's gain is ordered before all the losses at its time.
    batch: List<Edit<Int>> = match rng.below(6) {
      0 | 1 => [:add(round, time, change.abs()), :add(round + 1000, time, -change.abs())]
      2 => [:add(round, time, change)]
      3 => [:add(round, time, -twins.plan.largest_withdrawal(time))]
      4 => [:reschedule(key, time)]
      else => [:remove(key)]
    }

    twins.apply(batch)
    if round % 50 == 0 { twins.expect_match(change) }
  })

  expect plan.size() > 200
}

// Settings here are mostly short and close to the level, so that many stretches build up and they
// all matter. A few are long, and replace many at once.
test "a long run with many stretches agrees with a plain list" {
  set_time_limit(120s)
  start = Twins.new(Limits { floor: -15, ceiling: 20 }, 0, List.filled_by(50, day => day - 1))
  plan = long_run(start, 500, (edit twins, edit rng, round) => {
    var batch = List<Edit<Int>>()
    for _ in 0..=rng.below(4) {
      (key, day) = (rng.below(40), rng.below(48))
      last = min(day + rng.below(if rng.below(10) == 0 { 30 } else { 3 }), 47)
      batch.push(match rng.below(4) {
        0 => :set_floor(day, last, twins.plan.level_at(day) + 1 - rng.below(25))
        1 => :set_ceiling(day, last, twins.plan.level_at(day) - 1 + rng.below(25))
        _ if twins.plan.get(key) is none => :add(key, day, rng.below(9) - 4)
        2 => :remove(key)
        else => :reschedule(key, day)
      })
    }

    twins.apply(batch)
    if round % 100 == 99 { twins.expect_match(rng.below(13) - 6) }
  })

  expect plan.size() > 15 and plan.limits_between(0, 47).size > 25
}

// The limits that it's made with are tight, and settings often loosen them, so that some closings
// keep a limit. A few edits are late, and fall in times that were closed.
test "a plan that's closed every night agrees with a plain list" {
  set_time_limit(120s)
  limits = Limits { floor: -3, ceiling: 3 }
  start = Twins.new(limits, 0, List.filled_by(70, day => day - 4))
  var kept = 0
  _ = long_run(start, 50, (edit twins, edit rng, today) => {
    for _ in 0..20 {
      (key, day) = (rng.below(60), today - 3 + rng.below(12))
      step: Edit<Int> = match rng.below(4) {
        0 => :set_floor(day, day + rng.below(6), -rng.below(15))
        1 => :set_ceiling(day, day + rng.below(6), rng.below(15))
        _ if twins.plan.get(key) is none => :add(key, day, rng.below(9) - 4)
        else => :reschedule(key, day)
      }

      twins.apply([step])
    }

    twins.close_up_to(today)
    if twins.plan.limits_at(least) != limits { kept += 1 }
    expect reloaded(twins.plan).save() == twins.plan.save()
    if today % 10 == 9 { twins.expect_match(rng.below(13) - 6) }
  })

  expect 5 < kept < 45
}
