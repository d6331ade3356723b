// Times each call on a small plan and on one that's 256 times as large, and fails if it has slowed
// down by far more than O(log n) allows. These plans touch their limits, as most real ones do.

import levels { Edit, Limits, Plan }

const small_size = 256
const large_size = 65_536

// A call takes two to six times as long on the large plan. A scan would take 256 times as long.
const max_slowdown = 32

type Shape =
  | zigzag  // The level goes from one limit to the other at every time.
  | flat    // The two limits are equal.
  | climb   // The level starts at the floor, and only reaches the ceiling with the last entry.
  | pile    // All the entries share one time.

// The keys are from 0 up, and the level ends at the ceiling.
fn Shape.plan(self, size: Int) -> Plan<Int> {
  ceiling = match self {
    :zigzag | :pile => 1
    :flat => 0
    :climb => size + 1
  }

  var plan = Plan<Int>.new(Limits { floor: 0, ceiling })
  for key in 0..=size {
    change = match self {
      :zigzag | :pile => if key % 2 == 0 { 1 } else { -1 }
      :flat => 0
      :climb => 1
    }

    plan.add(key, if self is :pile { size / 2 } else { key }, change)
  }

  plan
}

type Call = edits | batch | refusal | largest | earliest_fit | reads | short_listing

// Makes the call, and returns whether its answer was right. It leaves the plan as it was.
fn Call.make(self, edit plan: Plan<Int>, time: Int) -> Bool {
  match self {
    :edits => {
      plan.add(-1, time, 0)
      plan.reschedule(-1, -1)
      plan.remove(-1)
      plan.get(-1) is none
    }
    :batch => {
      edits: List<Edit<Int>> = [:add(-1, time, 5), :add(-2, time, -5)]
      plan.check(edits)
      plan.apply(edits)
      plan.apply([:remove(-1), :remove(-2)])
      plan.get(-1) is none
    }
    :refusal => {
      plan.add(-1, time, 1) catch :above_ceiling(breach) { return breach.time >= time }
      false
    }
    :largest => plan.largest_deposit(time) == 0 and plan.largest_withdrawal(time) >= 0
    :earliest_fit => plan.earliest_fit(0, time) == time and plan.earliest_fit(1, time) is none
    :reads => plan.level_at(time) >= 0 and plan.get(plan.size() - 1) is not none
    :short_listing => plan.entries_between(time + 1, time + 3).size <= 3
      and plan.entries_between(time + 3, -1).is_empty()
  }
}

// The time of the quickest of several rounds, since other programs can only slow one down. Each
// round makes the call before all the entries, in the middle of them and after them.
fn Call.quickest(self, edit plan: Plan<Int>) -> Duration {
  times = [-1, plan.size() / 2, plan.size()]
  var quickest = 24h
  for _ in 0..9 {
    start = Clock.monotonic()
    for _ in 0..200 {
      for time in times {
        if not @make(edit plan, time) { panic("wrong answer from {@name} at time {time}") }
      }
    }

    quickest = min(quickest, Clock.monotonic() - start)
  }

  quickest
}

fn main() -> u8 {
  for shape in Shape.all {
    var small = shape.plan(small_size), large = shape.plan(large_size)
    for call in Call.all {
      (before, after) = (call.quickest(edit small), call.quickest(edit large))
      Console.print("{shape.name}, {call.name}: {before}, and then {after}")
      if after > before * max_slowdown {
        Log.line(
          "on a {shape.name} plan, {call.name} is over {max_slowdown} times as slow when large"
        )
        return 1
      }
    }
  }

  0
}
