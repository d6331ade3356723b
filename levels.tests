// A warehouse with room for 100, which holds 50, then 10 from day 10, 90 from day 20 and 60 from
// day 30.
fn warehouse() -> Plan<Text> {
  var plan = Plan<Text>.new(Limits { floor: 0, ceiling: 100 }, 50)
  plan.add("order", 10, -40)
  plan.add("delivery", 20, 80)
  plan.add("export", 30, -30)
  plan
}

test "the opening level has to be within the limits" {
  limits = Limits { floor: 1, ceiling: 5 }
  expect Plan<Int>.new(limits, 0) fails BadOpening { .. }
  expect Plan<Int>.new(limits, 6) fails BadOpening { .. }
  expect Plan<Int>.new(Limits { floor: 5, ceiling: 1 }, 3) fails BadOpening { .. }
  opening = each(1, 5)
  expect Plan<Int>.new(limits, opening).level_at(0) == opening
}

test "a change counts from its own time on" {
  plan = warehouse()
  expect [9, 10, 19, 20, 30, 999].map(day => plan.level_at(day)) == [50, 10, 10, 90, 60, 60]
}

test "entries are found by key, and listed by time and then by key" {
  var plan = warehouse()
  plan.add("audit", 20, 0)
  expect plan.size() == 4
  expect plan.get("order") == Entry<Text> { key: "order", time: 10, change: -40 }
  expect plan.get("refund") is none
  expect plan.entries().map(entry => entry.key) == ["order", "audit", "delivery", "export"]
  expect plan.entries_between(20, 29).map(entry => entry.key) == ["audit", "delivery"]
  expect plan.entries_between(30, 10).is_empty()
}

test "an addition is refused for the first breach that it causes, however much later" {
  var plan = warehouse()
  expect plan.add("x", 2, -11) fails :below_floor(Breach { time: 10, level: -1, limit: 0 })
  expect plan.add("x", 2, 11) fails :above_ceiling(Breach { time: 20, level: 101, limit: 100 })
  expect plan.add("x", 2, -70) fails :below_floor(Breach { time: 2, level: -20, limit: 0 })
  expect plan.add("order", 2, 0) fails :duplicate_key("order")
  expect plan.entries() == warehouse().entries()
}

test "changes at the same time count together" {
  var plan = warehouse()
  plan.add(each("a", "z"), 20, -60)
  expect plan.level_at(20) == 30
}

test "a removal is refused if later entries depend on it" {
  var plan = warehouse()
  expect plan.remove("delivery") fails :below_floor(Breach { time: 30, level: -20, limit: 0 })
  expect plan.remove("order") fails :above_ceiling(Breach { time: 20, level: 130, limit: 100 })
  expect plan.remove("refund") fails :unknown_key("refund")
  plan.remove("export")
  expect plan.get("export") is none and plan.level_at(30) == 90
}

test "a rescheduling is judged as one move, and not as a removal and an addition" {
  var plan = warehouse()
  expect plan.reschedule("delivery", 31) fails :below_floor(Breach {
    time: 30,
    level: -20,
    limit: 0,
  })

  expect plan.reschedule("delivery", 9) fails :above_ceiling(Breach {
    time: 9,
    level: 130,
    limit: 100,
  })

  expect plan.reschedule("refund", 9) fails :unknown_key("refund")
  plan.reschedule("delivery", 30)
  expect plan.level_at(29) == 10 and plan.level_at(30) == 60
}

test "a batch is judged by the plan that it leaves" {
  var plan = warehouse()
  plan.apply([:add("big order", 25, -500), :add("big delivery", 25, 500)])
  expect plan.size() == 5 and plan.level_at(25) == 90
}

test "each edit in a batch sees the keys that those before it leave" {
  var plan = warehouse()
  plan.apply([:remove("order"), :add("order", 1, -45), :reschedule("order", 2)])
  expect plan.get("order") == Entry<Text> { key: "order", time: 2, change: -45 }
  expect plan.apply([:remove("export"), :remove("export")]) fails :unknown_key("export")
  expect plan.apply([:add("x", 1, 0), :add("x", 2, 0)]) fails :duplicate_key("x")
}

test "a refused batch, an empty batch and a check all change nothing" {
  var plan = warehouse()
  batch: List<Edit<Text>> = [:remove("export"), :add("x", 40, 11)]
  expect plan.apply(batch) fails :above_ceiling(Breach { time: 40, level: 101, limit: 100 })
  expect plan.check(batch) fails :above_ceiling(Breach { time: 40, level: 101, limit: 100 })
  plan.check(batch[..1])
  plan.apply([])
  expect plan.entries() == warehouse().entries()
}

test "the largest withdrawal and deposit allow for all that comes later" {
  plan = warehouse()
  days = [0, 19, 20, 29, 30]
  expect days.map(day => plan.largest_withdrawal(day)) == [10, 10, 60, 60, 60]
  expect days.map(day => plan.largest_deposit(day)) == [10, 10, 10, 10, 40]
}

test "an amount fits once nothing later stands in its way" {
  plan = warehouse()
  expect plan.earliest_fit(-10, 3) == 3
  expect plan.earliest_fit(-11, 3) == 20
  expect plan.earliest_fit(-11, 25) == 25
  expect plan.earliest_fit(-61, 3) is none
  expect plan.earliest_fit(11, 3) == 30
  expect plan.earliest_fit(41, 3) is none
  expect plan.earliest_fit(0, 3) == 3
}

test "the widest limits and the most distant times work like any others" {
  (least, most) = (Int.min_value(), Int.max_value())
  var plan = Plan<Int>.new(Limits { floor: least, ceiling: most }, least)
  widest = plan.largest_deposit(least)
  expect widest == (1 << 64) - 1
  plan.add(1, most, widest)
  expect plan.earliest_fit(-1, least) == most
  expect plan.earliest_fit(1, least) is none

  plan.reschedule(1, least)
  expect plan.level_at(least) == most and plan.largest_withdrawal(most) == widest
  expect plan.add(2, most, -widest - 1) fails :below_floor(Breach {
    time: most,
    level: i128(least) - 1,
    limit: least,
  })

  plan.add(2, most, -widest)
  expect plan.level_at(most - 1) == most and plan.level_at(most) == least
}

test "with no ceiling to speak of, the largest deposit may not fit in an Int" {
  var plan = Plan<Text>.new(Limits { floor: -500, ceiling: Int.max_value() })
  expect Int.of(plan.largest_deposit(1)) == Int.max_value()
  plan.add("rent", 1, -100)
  deposit = plan.largest_deposit(1)
  expect Int.of(deposit) is none
  plan.add("windfall", 1, deposit)
  expect plan.level_at(1) == Int.max_value()
}

test "failures say what went wrong" {
  breach = Breach { time: 7, level: -2, limit: 0 }
  expect "{Refusal<Int>.below_floor(breach)}" == "the level would be -2 at time 7, below the floor"
  expect "{Refusal<Int>.above_ceiling(breach)}"
    == "the level would be -2 at time 7, above the ceiling"
  expect "{Refusal<Int>.duplicate_key(4)}" == "there's already an entry with the key 4"
  expect "{Refusal<Int>.unknown_key(4)}" == "there's no entry with the key 4"
  expect "{Refusal<Int>.backward_times(9, 8)}" == "the first time, 9, is after the last, 8"
  bad = BadOpening { limits: Limits { floor: 1, ceiling: 5 }, opening: 0 }
  expect "{bad}" == "the opening level 0 isn't between the floor 1 and the ceiling 5"
}
