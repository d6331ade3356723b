// Fails if anything is far slower on a large plan than O(log n) allows. It compares:
// - each call on a small plan and on one that's 256 times as large, in several shapes that touch
//   their limits, as most real plans do;
// - each call among few stretches and among many;
// - small and large jobs, for the same number of items in all. The jobs are batches of settings
//   that overlap, batches of entries in several orders, closing a whole plan, and saving and
//   loading it.

import levels { Edit, Limits, Plan }
import random
import ./timing { confirm, time_of }

const small_size = 256
const large_size = 65_536
const many_stretches = 100_000

// A call takes two to six times as long on the large plan. A scan would take 256 times as long.
const max_slowdown = 32

const calls_per_round = 600

fn main() {
  for shape in Shape.all { compare_calls(shape) }
  compare_calls_among_stretches()
  compare_job("overlapping settings", time_overlapping)
  compare_job("closing it all", time_full_closing)
  compare_job("saving and loading", time_reloading)
  for order in Order.all {
    compare_job("{order.name} batch, check", size => time_checking(order, size))
    compare_job("{order.name} batch, apply", size => time_applying(order, size))
  }
}

// Timing and comparing

// The time of the quickest of several rounds, since other programs can only slow one down.
fn quickest<E>(rounds: Int, time_round: fn() -> Duration fails E) -> Duration fails E {
  var best = 24h
  for _ in 0..rounds { best = min(best, time_round()) }
  best
}

data TooSlow { what: Text }

TooSlow is Shown {
  fn text(self) -> Text { "{@what} is over {max_slowdown} times as slow when large" }
}

fn compare(what: Str, small: Duration, large: Duration) {
  Console.print("{what}: {small}, and then {large}")
  if large > small * max_slowdown { fail TooSlow { what } }
}

// A plan, and the times in it at which calls are made.
type Subject { plan: Plan<Int>, times: List<Int> }

// A call returns whether its answer was right, and leaves the plan as it was.
fn Subject.time_call<E>(
  edit self,
  what: Str,
  call: fn(edit Plan<Int>, Int) -> Bool fails E,
) -> Duration {
  quickest(9, () => time_of(() => {
    for _ in 0..calls_per_round / @times.size {
      for time in @times { confirm(call(edit @plan, time), what) }
    }
  }))
}

type Comparison { name: Text, small: Subject, large: Subject }

fn Comparison.run<E>(edit self, call_name: Str, call: fn(edit Plan<Int>, Int) -> Bool fails E) {
  what = "{@name}, {call_name}"
  compare(what, @small.time_call(what, call), @large.time_call(what, call))
}

fn compare_job<E>(what: Str, time_job: fn(Int) -> Duration fails E) {
  compare(what, time_job(small_size), time_job(large_size))
}

// A small job is repeated, so that every size gets through as many items.
fn time_repeated<E>(size: Int, job: fn() fails E) -> Duration {
  quickest(3, () => time_of(() => {
    for _ in 0..large_size / size { job() }
  }))
}

// Calls on plans with fixed limits

type Shape =
  | zigzag  // The level goes from one limit to the other at every time.
  | flat    // The two limits are equal.
  | climb   // The level starts at the floor, and only reaches the ceiling with the last entry.
  | pile    // All the entries share one time.

// The keys are from 0 up, and the level ends at the ceiling.
fn Shape.plan(self, size: Int) -> Plan<Int> {
  ceiling = match self {
    :zigzag | :pile => 1
    :flat => 0
    :climb => size + 1
  }

  var plan = Plan<Int>.new(Limits { floor: 0, ceiling })
  for key in 0..=size {
    change = match self {
      :zigzag | :pile => if key % 2 == 0 { 1 } else { -1 }
      :flat => 0
      :climb => 1
    }

    plan.add(key, if self is :pile { size / 2 } else { key }, change)
  }

  plan
}

// Calls are made before all the entries, in the middle of them and after them.
fn Shape.subject(self, size: Int) -> Subject {
  plan = @plan(size)
  times: List<Int> = [-1, plan.size() / 2, plan.size()]
  Subject { plan, times }
}

fn add_move_and_remove(edit plan: Plan<Int>, time: Int) -> Bool {
  plan.add(-1, time, 0)
  plan.reschedule(-1, -1)
  plan.remove(-1)
  plan.get(-1) is none
}

// The time that's named when a deposit of 1 is refused.
fn overflow_time(edit plan: Plan<Int>, time: Int) -> Int? {
  plan.add(-1, time, 1) catch :above_ceiling(breach) { return breach.time }
  none
}

fn compare_calls(shape: Shape) {
  var comparison = Comparison {
    name: shape.name,
    small: shape.subject(small_size),
    large: shape.subject(large_size),
  }

  comparison.run("edits", add_move_and_remove)
  comparison.run("batch", (edit plan, time) => {
    edits: List<Edit<Int>> = [:add(-1, time, 5), :add(-2, time, -5)]
    plan.check(edits)
    plan.apply(edits)
    plan.apply([:remove(-1), :remove(-2)])
    plan.get(-1) is none
  })

  comparison.run("refusal", (edit plan, time) => {
    overflow_time(edit plan, time) is some(found) and found >= time
  })

  comparison.run("largest", (edit plan, time) => {
    plan.largest_deposit(time) == 0 and plan.largest_withdrawal(time) >= 0
  })

  comparison.run("earliest_fit", (edit plan, time) => {
    plan.earliest_fit(0, time) == time and plan.earliest_fit(1, time) is none
  })

  comparison.run("reads", (edit plan, time) => {
    plan.level_at(time) >= 0 and plan.get(plan.size() - 1) is not none
  })

  comparison.run("short_listing", (edit plan, time) => {
    plan.entries_between(time + 1, time + 3).size <= 3
      and plan.entries_between(time + 3, -1).is_empty()
  })

  comparison.run("closing", (edit plan, _) => {
    plan.add(-1, -1, 0)
    plan.close_up_to(-1).size == 1 and plan.close_up_to(-1).is_empty()
  })
}

// Calls among stretches

// The level climbs by one at each time from 0 to size - 1. For as long again it has no entries, but
// a new stretch at each time, where the floor and the ceiling take turns to touch it.
fn plan_with_stretches(size: Int) -> Plan<Int> {
  var plan = Plan<Int>.new(Limits { floor: 0, ceiling: size + 9 })
  for time in 0..size { plan.add(time, time, 1) }
  for time in size..2 * size by 2 {
    plan.set_floor(time, time, size)
    plan.set_ceiling(time + 1, time + 1, size)
  }

  plan
}

// Calls are made in the middle of the stretches.
fn subject_with_stretches(size: Int) -> Subject {
  Subject { plan: plan_with_stretches(size), times: [size + size / 2] }
}

fn compare_calls_among_stretches() {
  var comparison = Comparison {
    name: "stretches",
    small: subject_with_stretches(small_size),
    large: subject_with_stretches(many_stretches),
  }

  comparison.run("edits", add_move_and_remove)
  comparison.run("refusal", (edit plan, middle) => overflow_time(edit plan, middle) == middle + 1)
  comparison.run("searches", (edit plan, middle) => {
    plan.largest_withdrawal(0) == 0
      and plan.largest_deposit(middle) == 0
      and plan.earliest_fit(0, 0) == 0
      and plan.earliest_fit(1, 0) == 2 * plan.size()
  })

  comparison.run(
    "reads",
    (edit plan, middle) => plan.limits_at(middle).floor == plan.level_at(middle),
  )
  comparison.run("short_listings", (edit plan, middle) => {
    plan.entries_between(plan.size() - 1, 2 * plan.size()).size == 1
      and plan.limits_between(0, plan.size()).size == 2
      and plan.limits_between(middle, middle + 2).size == 3
  })

  comparison.run("short_setting", (edit plan, middle) => {
    plan.set_floor(middle, middle, 0)
    plan.set_floor(middle, middle, plan.size())
    plan.limits_at(middle).floor == plan.size()
  })

  comparison.run("setting_over_entries", (edit plan, _) => {
    plan.set_floor(0, plan.size() - 1, 1)
    plan.set_floor(0, plan.size() - 1, 0)
    plan.limits_at(0).floor == 0
  })

  comparison.run("closing", (edit plan, _) => {
    plan.apply([:add(-1, -2, 0), :set_floor(-5, -3, -1), :set_ceiling(-4, -1, 0)])
    plan.close_up_to(-1).size == 1 and plan.limits_at(-3) == plan.limits
  })
}

// Jobs

// A batch of settings that each lie inside the one before, and then a batch of settings that each
// cover all of those.
fn time_overlapping(size: Int) -> Duration {
  nested = List.filled_by(size, depth => Edit<Int>.set_floor(depth, 2 * size - depth, -depth))
  covering = List.filled(size, Edit<Int>.set_floor(0, 2 * size, 0))
  var plan = Plan<Int>.new(Limits { floor: 0, ceiling: 0 })
  time_repeated(size, () => {
    plan.apply(nested)
    plan.apply(covering)
  })
}

// One closing that takes out every entry and stretch. That uses the plan up, so each round makes
// its copies before the clock starts.
fn time_full_closing(size: Int) -> Duration {
  full = plan_with_stretches(size)
  quickest(3, () => {
    var plans = List.filled(large_size / size, full)
    time_of(() => {
      for edit plan in plans {
        confirm(plan.close_up_to(2 * size).size == size, "closing it all")
      }
    })
  })
}

fn time_reloading(size: Int) -> Duration {
  plan = plan_with_stretches(size)
  time_repeated(size, () => confirm(Plan<Int>.load(plan.save()).size() == size, "loading"))
}

// The order of a batch's times. Each way to sort them is slow for a different one.
type Order = rising | falling | shuffled | tied

fn Order.times(self, size: Int) -> List<Int> {
  var times = List.filled_by(size, index => if self is :tied { 0 } else { Int(index) })
  var rng = random.new(1)
  if self is :falling { times.reverse() }
  if self is :shuffled { rng.shuffle(edit times) }
  times
}

fn additions_at(times: [Int]) -> List<Edit<Int>> {
  List.filled_by(times.size, key => Edit<Int>.add(key, times[key], 1))
}

fn time_checking(order: Order, size: Int) -> Duration {
  additions = additions_at(order.times(size))
  plan = Plan<Int>.new(Limits { floor: 0, ceiling: size })
  time_repeated(size, () => plan.check(additions))
}

// A batch adds the entries, a second moves them all, and a third removes them.
fn time_applying(order: Order, size: Int) -> Duration {
  times = order.times(size)
  additions = additions_at(times)
  moves = List.filled_by(size, key => Edit<Int>.reschedule(key, -times[key]))
  removals = List.filled_by(size, key => Edit<Int>.remove(key))
  var plan = Plan<Int>.new(Limits { floor: 0, ceiling: size })
  time_repeated(size, () => {
    plan.apply(additions)
    plan.apply(moves)
    plan.apply(removals)
  })
}
