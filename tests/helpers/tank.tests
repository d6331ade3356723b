// The tank that the worked examples start from, and ways to describe and compare plans.

import levels { Entry, Limits, Plan, Stretch }

pub const least = Int.min_value()
pub const most = Int.max_value()

pub const orchard = Entry<Text> { key: "orchard", time: 12, change: -350 }
pub const tanker = Entry<Text> { key: "tanker", time: 20, change: 700 }
pub const barley = Entry<Text> { key: "barley", time: 28, change: -500 }

// The level is 600 until 11, 250 from 12 to 19, 950 from 20 to 27, and 450 from 28 on.
pub fn tank() -> Plan<Text> {
  var plan = Plan<Text>.new(Limits { floor: 100, ceiling: 1000 }, 600)
  for entry in [orchard, tanker, barley] { plan.add(entry.key, entry.time, entry.change) }
  plan
}

// The level stays at 950 from 20 on.
pub fn tank_without_barley() -> Plan<Text> {
  var plan = tank()
  plan.remove(barley.key)
  plan
}

pub fn stretch(first: Int, last: Int, floor: Int, ceiling: Int) -> Stretch {
  Stretch { first, last, floor, ceiling }
}

pub fn expect_same_plan(plan: Plan<Text>, other: Plan<Text>) {
  expect plan.limits == other.limits and plan.opening == other.opening
  expect plan.entries() == other.entries()
  expect plan.limits_between(least, most) == other.limits_between(least, most)
}
