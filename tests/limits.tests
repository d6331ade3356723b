// Worked examples of limits that change over time.

import levels { Breach, Edit, Limits, Plan }
import ./helpers/reloading { reloaded }
import ./helpers/tank { least, most, stretch, tank_without_barley }

test "a floor is judged at the times that it covers, and changes nothing else" {
  var plan = tank_without_barley()
  expect plan.set_floor(10, 30, 300) fails :below_floor(Breach { time: 12, level: 250, limit: 300 })
  expect plan.set_floor(15, 30, 300) fails :below_floor(Breach { time: 15, level: 250, limit: 300 })
  plan.set_floor(20, 30, 300)
  expect [19, 20, 30, 31].map(time => plan.limits_at(time).floor) == [100, 300, 300, 100]
  expect plan.limits_between(least, most).all(listed => listed.ceiling == 1000)
  expect plan.size() == 2 and plan.entries() == tank_without_barley().entries()
  expect plan.limits == tank_without_barley().limits
}

test "edits and searches go by a raised floor" {
  var plan = tank_without_barley()
  plan.set_floor(30, 40, 800)
  expect [20, 40, 41].map(time => plan.largest_withdrawal(time)) == [150, 150, 850]
  expect plan.add("x", 20, -151) fails :below_floor(Breach { time: 30, level: 799, limit: 800 })
  expect plan.earliest_fit(-300, 2) == 41
  expect plan.remove("tanker") fails :below_floor(Breach { time: 30, level: 250, limit: 800 })
  expect plan.reschedule("tanker", 31) fails :below_floor(Breach {
    time: 30,
    level: 250,
    limit: 800,
  })

  plan.reschedule("tanker", 30)
}

test "a batch can lower the ceiling and move an entry out of its way" {
  var plan = tank_without_barley()
  expect plan.set_ceiling(15, 24, 700) fails :above_ceiling(Breach {
    time: 20,
    level: 950,
    limit: 700,
  })

  plan.check([:reschedule("tanker", 25), :set_ceiling(15, 24, 700)])
  expect plan.limits_at(15).ceiling == 1000
  plan.apply([:set_ceiling(15, 24, 700), :reschedule("tanker", 25)])
  expect plan.reschedule("tanker", 24) fails :above_ceiling(Breach {
    time: 24,
    level: 950,
    limit: 700,
  })
}

test "a ceiling can be raised for ever, and is kept when the plan is saved" {
  var plan = tank_without_barley()
  expect plan.earliest_fit(400, 0) is none
  plan.set_ceiling(50, most, 1500)
  expect plan.largest_deposit(49) == 50 and plan.largest_deposit(50) == 550
  expect plan.earliest_fit(400, 0) == 50
  plan.add("rain", 50, 400)
  expect plan.set_ceiling(60, 70, 1000) fails :above_ceiling(Breach {
    time: 60,
    level: 1350,
    limit: 1000,
  })

  loaded = reloaded(plan)
  expect loaded.size() == 3 and loaded.entries() == plan.entries()
  expect loaded.limits_between(least, most)
    == [stretch(least, 49, 100, 1000), stretch(50, most, 100, 1500)]
  expect loaded.level_at(50) == 1350
}

test "a listing splits where either limit changes, and nowhere else" {
  var plan = tank_without_barley()
  plan.set_floor(0, 30, 200)
  plan.set_ceiling(25, 40, 980)
  plan.set_floor(10, 14, 150)
  expect plan.limits_between(5, 45) == [
    stretch(5, 9, 200, 1000),
    stretch(10, 14, 150, 1000),
    stretch(15, 24, 200, 1000),
    stretch(25, 30, 200, 980),
    stretch(31, 40, 100, 980),
    stretch(41, 45, 100, 1000),
  ]

  plan.set_floor(0, 30, 100)
  plan.set_ceiling(25, 40, 1000)
  expect plan.limits_between(5, 45) == [stretch(5, 45, 100, 1000)]
  expect plan.limits_between(45, 5).is_empty()
}

test "a level that's past both limits is refused for the floor" {
  var plan = tank_without_barley()
  expect plan.apply([:set_ceiling(5, 6, 500), :set_floor(5, 6, 700)]) fails :below_floor(Breach {
    time: 5,
    level: 600,
    limit: 700,
  })

  expect plan.limits_between(least, most) == [stretch(least, most, 100, 1000)]
}

test "a later setting in a batch wins" {
  var plan = tank_without_barley()
  expect plan.apply([:set_floor(0, 9, 2000), :set_floor(0, 8, 0)]) fails :below_floor(Breach {
    time: 9,
    level: 600,
    limit: 2000,
  })

  plan.apply([:set_floor(0, 9, 2000), :set_floor(0, 9, 0)])
  expect plan.limits_at(9).floor == 0
}

test "backward times rank with a misused key, ahead of any breach" {
  var plan = tank_without_barley()
  var batch: List<Edit<Text>> = [:add("pond", 1, -900), :set_floor(9, 8, 200), :remove("nobody")]
  expect plan.apply(batch) fails :backward_times(9, 8)
  batch.swap(1, 2)
  expect plan.apply(batch) fails :unknown_key("nobody")
}

test "the floor can go from the lowest value to the highest, at the last time alone" {
  var plan = Plan<Text>.new(Limits { floor: least, ceiling: most }, most)
  plan.set_floor(most, most, most)
  expect plan.largest_withdrawal(0) == 0
  expect plan.earliest_fit(-1, 0) is none
  plan.add("x", 0, -1) catch refusal {
    expect refusal == :below_floor(Breach { time: most, level: most - 1, limit: most })
    return
  }

  panic("a shortage was accepted")
}

test "a plan still loads when its opening level is never within the limits in force" {
  var plan = Plan<Text>.new(Limits { floor: least, ceiling: least }, least)
  plan.apply([
    :set_floor(least, most, most),
    :set_ceiling(least, most, most),
    :add("x", least, (1 << 64) - 1),
  ])
  loaded = reloaded(plan)
  expect loaded.limits_between(least, most) == [stretch(least, most, most, most)]
  expect loaded.level_at(least) == most
}
