// Times each call on a small plan and on one that's 256 times as large, and fails if it has slowed
// down by far more than O(log n) allows. These plans touch their limits, as most real ones do.
// Then it does the same for each edit of a small batch and of a large one.

import levels { Edit, Limits, Plan }
import random

const small_size = 256
const large_size = 65_536

// A call takes two to six times as long on the large plan. A scan would take 256 times as long.
const max_slowdown = 32

type Shape =
  | zigzag  // The level goes from one limit to the other at every time.
  | flat    // The two limits are equal.
  | climb   // The level starts at the floor, and only reaches the ceiling with the last entry.
  | pile    // All the entries share one time.

// The keys are from 0 up, and the level ends at the ceiling.
fn Shape.plan(self, size: Int) -> Plan<Int> {
  ceiling = match self {
    :zigzag | :pile => 1
    :flat => 0
    :climb => size + 1
  }

  var plan = Plan<Int>.new(Limits { floor: 0, ceiling })
  for key in 0..=size {
    change = match self {
      :zigzag | :pile => if key % 2 == 0 { 1 } else { -1 }
      :flat => 0
      :climb => 1
    }

    plan.add(key, if self is :pile { size / 2 } else { key }, change)
  }

  plan
}

type Call = edits | batch | refusal | largest | earliest_fit | reads | short_listing

// Makes the call, and returns whether its answer was right. It leaves the plan as it was.
fn Call.make(self, edit plan: Plan<Int>, time: Int) -> Bool {
  match self {
    :edits => {
      plan.add(-1, time, 0)
      plan.reschedule(-1, -1)
      plan.remove(-1)
      plan.get(-1) is none
    }
    :batch => {
      edits: List<Edit<Int>> = [:add(-1, time, 5), :add(-2, time, -5)]
      plan.check(edits)
      plan.apply(edits)
      plan.apply([:remove(-1), :remove(-2)])
      plan.get(-1) is none
    }
    :refusal => {
      plan.add(-1, time, 1) catch :above_ceiling(breach) { return breach.time >= time }
      false
    }
    :largest => plan.largest_deposit(time) == 0 and plan.largest_withdrawal(time) >= 0
    :earliest_fit => plan.earliest_fit(0, time) == time and plan.earliest_fit(1, time) is none
    :reads => plan.level_at(time) >= 0 and plan.get(plan.size() - 1) is not none
    :short_listing => plan.entries_between(time + 1, time + 3).size <= 3
      and plan.entries_between(time + 3, -1).is_empty()
  }
}

// The time of the quickest of several rounds, since other programs can only slow one down. Each
// round makes the call before all the entries, in the middle of them and after them.
fn Call.quickest(self, edit plan: Plan<Int>) -> Duration {
  times = [-1, plan.size() / 2, plan.size()]
  var quickest = 24h
  for _ in 0..9 {
    start = Clock.monotonic()
    for _ in 0..200 {
      for time in times {
        if not @make(edit plan, time) { panic("wrong answer from {@name} at time {time}") }
      }
    }

    quickest = min(quickest, Clock.monotonic() - start)
  }

  quickest
}

// The order of a batch's times. Each way to sort them is slow for a different one.
type Order = rising | falling | shuffled | tied

fn Order.times(self, size: Int) -> List<Int> {
  var times = List.filled_by(size, index => if self is :tied { 0 } else { Int(index) })
  var rng = random.new(1)
  if self is :falling { times.reverse() }
  if self is :shuffled { rng.shuffle(edit times) }
  times
}

// The quickest times for checking a batch of additions, and for making it and then moving and
// removing every entry. A small batch is repeated, so that every size makes as many edits.
fn Order.quickest(self, size: Int) -> (Duration, Duration) {
  times = @times(size)
  additions = List.filled_by(size, key => Edit<Int>.add(key, times[key], 1))
  moves = List.filled_by(size, key => Edit<Int>.reschedule(key, -times[key]))
  removals = List.filled_by(size, key => Edit<Int>.remove(key))

  var plan = Plan<Int>.new(Limits { floor: 0, ceiling: size })
  var checking = 24h, applying = 24h
  for _ in 0..3 {
    start = Clock.monotonic()
    for _ in 0..large_size / size { plan.check(additions) }
    checked = Clock.monotonic()
    for _ in 0..large_size / size {
      plan.apply(additions)
      plan.apply(moves)
      plan.apply(removals)
    }

    checking = min(checking, checked - start)
    applying = min(applying, Clock.monotonic() - checked)
  }

  (checking, applying)
}

data TooSlow { what: Text }

TooSlow is Shown {
  fn text(self) -> Text { "{@what} is over {max_slowdown} times as slow when large" }
}

fn compare(what: Str, small: Duration, large: Duration) {
  Console.print("{what}: {small}, and then {large}")
  if large > small * max_slowdown { fail TooSlow { what } }
}

fn main() {
  for shape in Shape.all {
    var small = shape.plan(small_size), large = shape.plan(large_size)
    for call in Call.all {
      compare("{shape.name}, {call.name}", call.quickest(edit small), call.quickest(edit large))
    }
  }

  for order in Order.all {
    (small, large) = (order.quickest(small_size), order.quickest(large_size))
    compare("{order.name} batch, check", small.0, large.0)
    compare("{order.name} batch, apply", small.1, large.1)
  }
}
