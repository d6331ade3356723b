// A tank of 100 that holds 50, then 10 from day 10, 90 from day 20 and 60 from day 30.
fn tank() -> Plan<Text> {
  var plan = Plan<Text>.new(Limits { floor: 0, ceiling: 100 }, 50)
  plan.add("order", 10, -40)
  plan.add("delivery", 20, 80)
  plan.add("export", 30, -30)
  plan
}

test "the opening level has to be within the limits" {
  limits = Limits { floor: 1, ceiling: 5 }
  expect Plan<Int>.new(limits, 0) fails BadOpening { .. }
  expect Plan<Int>.new(limits, 6) fails BadOpening { .. }
  expect Plan<Int>.new(Limits { floor: 5, ceiling: 1 }, 3) fails BadOpening { .. }
  opening = each(1, 5)
  expect Plan<Int>.new(limits, opening).level_at(0) == opening
}

test "a change counts from its own time on" {
  plan = tank()
  expect [9, 10, 19, 20, 30, 999].map(day => plan.level_at(day)) == [50, 10, 10, 90, 60, 60]
}

test "entries are found by key, and listed by time and then by key" {
  var plan = tank()
  plan.add("audit", 20, 0)
  expect plan.size() == 4
  expect plan.get("order") == Entry<Text> { key: "order", time: 10, change: -40 }
  expect plan.get("refund") is none
  expect plan.entries().map(entry => entry.key) == ["order", "audit", "delivery", "export"]
  expect plan.entries_between(20, 29).map(entry => entry.key) == ["audit", "delivery"]
  expect plan.entries_between(30, 10).is_empty()
}

test "an addition is refused for the first breach that it causes, however much later" {
  var plan = tank()
  expect plan.add("x", 2, -11) fails :below_floor(Breach { time: 10, level: -1 })
  expect plan.add("x", 2, 11) fails :above_ceiling(Breach { time: 20, level: 101 })
  expect plan.add("x", 2, -70) fails :below_floor(Breach { time: 2, level: -20 })
  expect plan.add("order", 2, 0) fails :duplicate_key("order")
  expect plan.entries() == tank().entries()
}

test "changes at the same time count together" {
  var plan = tank()
  plan.add(each("a", "z"), 20, -60)
  expect plan.level_at(20) == 30
}

test "failures say what went wrong" {
  breach = Breach { time: 7, level: -2 }
  expect "{Refusal<Int>.below_floor(breach)}" == "the level would be -2 at time 7, below the floor"
  expect "{Refusal<Int>.above_ceiling(breach)}"
    == "the level would be -2 at time 7, above the ceiling"
  expect "{Refusal<Int>.duplicate_key(4)}" == "there's already an entry with the key 4"
  bad = BadOpening { limits: Limits { floor: 1, ceiling: 5 }, opening: 0 }
  expect "{bad}" == "the opening level 0 isn't between the floor 1 and the ceiling 5"
}
