// Times each call on a small plan and on one that's 256 times as large, and fails if it has slowed
// down by far more than O(log n) allows. These plans touch their limits, as most real ones do.
// Then it does the same for plans with few and many stretches, and for each edit of a small batch
// and of a large one.

import levels { Edit, Limits, Plan }
import random

const small_size = 256
const large_size = 65_536
const many_stretches = 100_000

// A call takes two to six times as long on the large plan. A scan would take 256 times as long.
const max_slowdown = 32

type Shape =
  | zigzag  // The level goes from one limit to the other at every time.
  | flat    // The two limits are equal.
  | climb   // The level starts at the floor, and only reaches the ceiling with the last entry.
  | pile    // All the entries share one time.

// The keys are from 0 up, and the level ends at the ceiling.
fn Shape.plan(self, size: Int) -> Plan<Int> {
  ceiling = match self {
    :zigzag | :pile => 1
    :flat => 0
    :climb => size + 1
  }

  var plan = Plan<Int>.new(Limits { floor: 0, ceiling })
  for key in 0..=size {
    change = match self {
      :zigzag | :pile => if key % 2 == 0 { 1 } else { -1 }
      :flat => 0
      :climb => 1
    }

    plan.add(key, if self is :pile { size / 2 } else { key }, change)
  }

  plan
}

type Call = edits | batch | refusal | largest | earliest_fit | reads | short_listing | closing

// Makes the call, and returns whether its answer was right. It leaves the plan as it was.
fn Call.make(self, edit plan: Plan<Int>, time: Int) -> Bool {
  match self {
    :edits => {
      plan.add(-1, time, 0)
      plan.reschedule(-1, -1)
      plan.remove(-1)
      plan.get(-1) is none
    }
    :batch => {
      edits: List<Edit<Int>> = [:add(-1, time, 5), :add(-2, time, -5)]
      plan.check(edits)
      plan.apply(edits)
      plan.apply([:remove(-1), :remove(-2)])
      plan.get(-1) is none
    }
    :refusal => {
      plan.add(-1, time, 1) catch :above_ceiling(breach) { return breach.time >= time }
      false
    }
    :largest => plan.largest_deposit(time) == 0 and plan.largest_withdrawal(time) >= 0
    :earliest_fit => plan.earliest_fit(0, time) == time and plan.earliest_fit(1, time) is none
    :reads => plan.level_at(time) >= 0 and plan.get(plan.size() - 1) is not none
    :short_listing => plan.entries_between(time + 1, time + 3).size <= 3
      and plan.entries_between(time + 3, -1).is_empty()
    :closing => {
      plan.add(-1, -1, 0)
      plan.close_up_to(-1).size == 1 and plan.close_up_to(-1).is_empty()
    }
  }
}

// The time of the quickest of several rounds, since other programs can only slow one down. Each
// round makes the call before all the entries, in the middle of them and after them.
fn Call.quickest(self, edit plan: Plan<Int>) -> Duration {
  times = [-1, plan.size() / 2, plan.size()]
  var quickest = 24h
  for _ in 0..9 {
    start = Clock.monotonic()
    for _ in 0..200 {
      for time in times {
        if not @make(edit plan, time) { panic("wrong answer from {@name} at time {time}") }
      }
    }

    quickest = min(quickest, Clock.monotonic() - start)
  }

  quickest
}

// The level climbs by one at each time from 0 to size - 1. For as long again it has no entries, but
// a new stretch at each time, where the floor and the ceiling take turns to touch it.
fn plan_with_stretches(size: Int) -> Plan<Int> {
  var plan = Plan<Int>.new(Limits { floor: 0, ceiling: size + 9 })
  for time in 0..size { plan.add(time, time, 1) }
  for time in size..2 * size by 2 {
    plan.set_floor(time, time, size)
    plan.set_ceiling(time + 1, time + 1, size)
  }

  plan
}

type StretchCall =
  | edits
  | refusal
  | searches
  | reads
  | short_listings
  | short_setting
  | setting_over_entries
  | closing

// Makes the call, and returns whether its answer was right. It leaves the plan as it was.
fn StretchCall.make(self, edit plan: Plan<Int>) -> Bool {
  size = Int(plan.size())
  (middle, end) = (size + size / 2, 2 * size)
  match self {
    :edits => {
      plan.add(-1, middle, 0)
      plan.reschedule(-1, 0)
      plan.remove(-1)
      plan.get(-1) is none
    }
    :refusal => {
      plan.add(-1, middle, 1) catch :above_ceiling(breach) { return breach.time == middle + 1 }
      false
    }
    :searches => plan.largest_withdrawal(0) == 0
      and plan.largest_deposit(middle) == 0
      and plan.earliest_fit(0, 0) == 0
      and plan.earliest_fit(1, 0) == end
    :reads => plan.limits_at(middle).floor == plan.level_at(middle)
    :short_listings => plan.entries_between(size - 1, end).size == 1
      and plan.limits_between(0, size).size == 2
      and plan.limits_between(middle, middle + 2).size == 3
    :short_setting => {
      plan.set_floor(middle, middle, 0)
      plan.set_floor(middle, middle, size)
      plan.limits_at(middle).floor == size
    }
    :setting_over_entries => {
      plan.set_floor(0, size - 1, 1)
      plan.set_floor(0, size - 1, 0)
      plan.limits_at(0).floor == 0
    }
    :closing => {
      plan.apply([:add(-1, -2, 0), :set_floor(-5, -3, -1), :set_ceiling(-4, -1, 0)])
      plan.close_up_to(-1).size == 1 and plan.limits_at(-3) == plan.limits
    }
  }
}

fn StretchCall.quickest(self, edit plan: Plan<Int>) -> Duration {
  var quickest = 24h
  for _ in 0..9 {
    start = Clock.monotonic()
    for _ in 0..600 {
      if not @make(edit plan) { panic("wrong answer from {@name} among stretches") }
    }

    quickest = min(quickest, Clock.monotonic() - start)
  }

  quickest
}

// The quickest time for a batch of settings that each lie inside the one before, and then a batch
// of settings that each cover all of those. Small batches are repeated, to make as many edits.
fn quickest_overlapping(size: Int) -> Duration {
  nested = List.filled_by(size, depth => Edit<Int>.set_floor(depth, 2 * size - depth, -depth))
  covering = List.filled(size, Edit<Int>.set_floor(0, 2 * size, 0))

  var plan = Plan<Int>.new(Limits { floor: 0, ceiling: 0 }), quickest = 24h
  for _ in 0..3 {
    start = Clock.monotonic()
    for _ in 0..large_size / size {
      plan.apply(nested)
      plan.apply(covering)
    }

    quickest = min(quickest, Clock.monotonic() - start)
  }

  quickest
}

// The quickest time for one closing that takes out every entry and stretch. A small plan is closed
// many times, so that as many go.
fn quickest_full_closing(size: Int) -> Duration {
  full = plan_with_stretches(size)
  var quickest = 24h
  for _ in 0..3 {
    var plans = List.filled(large_size / size, full)
    start = Clock.monotonic()
    for edit plan in plans {
      if plan.close_up_to(2 * size).size != size { panic("wrong answer from closing it all") }
    }

    quickest = min(quickest, Clock.monotonic() - start)
  }

  quickest
}

// The quickest time to save a plan and load it. A small one makes the trip many times.
fn quickest_reloading(size: Int) -> Duration {
  plan = plan_with_stretches(size)
  var quickest = 24h
  for _ in 0..3 {
    start = Clock.monotonic()
    for _ in 0..large_size / size {
      if Plan<Int>.load(plan.save()).size() != size { panic("wrong answer from loading") }
    }

    quickest = min(quickest, Clock.monotonic() - start)
  }

  quickest
}

// The order of a batch's times. Each way to sort them is slow for a different one.
type Order = rising | falling | shuffled | tied

fn Order.times(self, size: Int) -> List<Int> {
  var times = List.filled_by(size, index => if self is :tied { 0 } else { Int(index) })
  var rng = random.new(1)
  if self is :falling { times.reverse() }
  if self is :shuffled { rng.shuffle(edit times) }
  times
}

// The quickest times for checking a batch of additions, and for making it and then moving and
// removing every entry. A small batch is repeated, so that every size makes as many edits.
fn Order.quickest(self, size: Int) -> (Duration, Duration) {
  times = @times(size)
  additions = List.filled_by(size, key => Edit<Int>.add(key, times[key], 1))
  moves = List.filled_by(size, key => Edit<Int>.reschedule(key, -times[key]))
  removals = List.filled_by(size, key => Edit<Int>.remove(key))

  var plan = Plan<Int>.new(Limits { floor: 0, ceiling: size })
  var checking = 24h, applying = 24h
  for _ in 0..3 {
    start = Clock.monotonic()
    for _ in 0..large_size / size { plan.check(additions) }
    checked = Clock.monotonic()
    for _ in 0..large_size / size {
      plan.apply(additions)
      plan.apply(moves)
      plan.apply(removals)
    }

    checking = min(checking, checked - start)
    applying = min(applying, Clock.monotonic() - checked)
  }

  (checking, applying)
}

data TooSlow { what: Text }

TooSlow is Shown {
  fn text(self) -> Text { "{@what} is over {max_slowdown} times as slow when large" }
}

fn compare(what: Str, small: Duration, large: Duration) {
  Console.print("{what}: {small}, and then {large}")
  if large > small * max_slowdown { fail TooSlow { what } }
}

fn main() {
  for shape in Shape.all {
    var small = shape.plan(small_size), large = shape.plan(large_size)
    for call in Call.all {
      compare("{shape.name}, {call.name}", call.quickest(edit small), call.quickest(edit large))
    }
  }

  var few = plan_with_stretches(small_size), many = plan_with_stretches(many_stretches)
  for call in StretchCall.all {
    compare("stretches, {call.name}", call.quickest(edit few), call.quickest(edit many))
  }

  compare(
    "overlapping settings",
    quickest_overlapping(small_size),
    quickest_overlapping(large_size),
  )

  compare("closing it all", quickest_full_closing(small_size), quickest_full_closing(large_size))
  compare("saving and loading", quickest_reloading(small_size), quickest_reloading(large_size))

  for order in Order.all {
    (small, large) = (order.quickest(small_size), order.quickest(large_size))
    compare("{order.name} batch, check", small.0, large.0)
    compare("{order.name} batch, apply", small.1, large.1)
  }
}
