// Worked examples of closing a plan's past.

import levels { Breach, Entry }
import ./helpers/reloading { reloaded }
import ./helpers/tank { barley, expect_same_plan, least, most, orchard, stretch, tank, tanker }

test "closing includes its own time, and closing again changes nothing" {
  var plan = tank()
  expect plan.close_up_to(11).is_empty()
  expect plan.opening == 600
  expect plan.close_up_to(12) == [orchard]
  expect plan.opening == 250 and plan.size() == 2
  expect [0, 19, 20, 28].map(time => plan.level_at(time)) == [250, 250, 950, 450]

  closed = plan
  for time in [12, 5] {
    expect plan.close_up_to(time).is_empty()
    expect_same_plan(plan, closed)
  }
}

test "entries are handed back by time and then by key, and their keys are free again" {
  var plan = tank()
  well = Entry<Text> { key: "well", time: 20, change: 40 }
  apples = Entry<Text> { key: "apples", time: 20, change: -100 }
  for entry in [well, apples] { plan.add(entry.key, entry.time, entry.change) }

  expect plan.close_up_to(20) == [orchard, apples, tanker, well]
  expect plan.opening == 890 and plan.entries() == [barley] and plan.level_at(28) == 390
  expect plan.remove("tanker") fails :unknown_key("tanker")
  plan.add("tanker", 30, 600)
  expect plan.level_at(30) == 990
}

test "a setting keeps its later part, and the closed plan saves and loads" {
  var plan = tank()
  plan.set_floor(20, 27, 800)
  expect plan.largest_withdrawal(24) == 150 and plan.earliest_fit(-300, 24) == 28
  expect plan.close_up_to(23) == [orchard, tanker]
  expect plan.largest_withdrawal(24) == 150 and plan.earliest_fit(-300, 24) == 28

  for closed in [plan, reloaded(plan)] {
    expect closed.opening == 950 and closed.entries() == [barley]
    expect closed.limits_between(0, 40)
      == [stretch(0, 23, 100, 1000), stretch(24, 27, 800, 1000), stretch(28, 40, 100, 1000)]
  }
}

test "a floor that's wholly past is forgotten, so the new opening level can be below it" {
  var plan = tank()
  plan.set_floor(20, 27, 800)
  expect plan.close_up_to(28) == [orchard, tanker, barley]
  expect plan.opening == 450 and plan.level_at(25) == 450
  expect plan.limits_between(least, most) == [stretch(least, most, 100, 1000)]
}

test "settings are forgotten even if no entry leaves" {
  var plan = tank()
  plan.set_ceiling(0, 15, 700)
  expect plan.close_up_to(5).is_empty()
  expect plan.opening == 600
  expect plan.limits_between(0, 20)
    == [stretch(0, 5, 100, 1000), stretch(6, 15, 100, 700), stretch(16, 20, 100, 1000)]
}

test "closed times can be edited, and closed again" {
  var plan = tank()
  _ = plan.close_up_to(20)
  plan.add("late", 3, -100)
  expect [2, 3, 28].map(time => plan.level_at(time)) == [950, 850, 350]
  expect plan.close_up_to(20) == [Entry<Text> { key: "late", time: 3, change: -100 }]
  expect plan.opening == 850
}

test "a plan can be closed up to the first and the last possible times" {
  var plan = tank()
  plan.set_floor(30, most, 400)
  expect plan.close_up_to(least).is_empty()
  expect plan.close_up_to(most) == [orchard, tanker, barley]
  expect plan.opening == 450
  expect plan.limits_between(least, most) == [stretch(least, most, 100, 1000)]
}

test "a ceiling is kept if the level is one above the first, and not if it touches it" {
  var plan = tank()
  plan.apply([:set_ceiling(50, most, 1500), :add("rain", 50, 551), :add("leak", 60, -1)])
  expect plan.close_up_to(59).size == 4
  expect reloaded(plan).opening == 1001 and plan.limits_at(0).ceiling == 1500

  // Only the level that's carried forward matters.
  expect plan.close_up_to(60).size == 1
  expect reloaded(plan).opening == 1000 and plan.limits_at(0) == plan.limits
}

test "a floor is kept if the level is one below the first, and not if it touches it" {
  var plan = tank()
  plan.apply([:set_floor(50, most, 0), :add("drought", 50, -351), :add("shower", 60, 1)])
  expect plan.close_up_to(50).size == 4
  expect reloaded(plan).opening == 99 and plan.limits_at(0).floor == 0

  expect plan.close_up_to(60).size == 1
  expect reloaded(plan).opening == 100 and plan.limits_at(0) == plan.limits
}

test "a raised ceiling that the level doesn't need is forgotten at the closed times" {
  var plan = tank()
  plan.set_ceiling(50, most, 1500)
  plan.add("rain", 50, 550)
  _ = plan.close_up_to(50)
  expect plan.opening == 1000
  expect plan.limits_between(0, 60) == [stretch(0, 50, 100, 1000), stretch(51, 60, 100, 1500)]
}

test "an enlarged tank closes, and its closed times keep the higher ceiling" {
  var plan = tank()
  plan.set_ceiling(50, most, 1500)
  plan.add("rain", 50, 900)
  rain = Entry<Text> { key: "rain", time: 50, change: 900 }
  expect plan.close_up_to(50) == [orchard, tanker, barley, rain]
  expect plan.opening == 1350 and plan.largest_deposit(51) == 150
  expect plan.limits_between(least, most) == [stretch(least, most, 100, 1500)]
  expect plan.limits == tank().limits

  closed = plan
  for time in [1000, 5, most] {
    expect plan.close_up_to(time).is_empty()
    expect_same_plan(plan, closed)
  }
}

test "a lowered floor is kept while the ceiling goes back, until a later closing replaces it" {
  var plan = tank()
  plan.apply([
    :set_floor(50, 60, 0),
    :set_ceiling(40, 58, 800),
    :add("drought", 50, -400),
    :add("shower", 61, 300),
  ])
  drought = Entry<Text> { key: "drought", time: 50, change: -400 }
  expect plan.close_up_to(55) == [orchard, tanker, barley, drought]
  expect plan.opening == 50
  expect plan.limits_between(0, 70) == [
    stretch(0, 55, 0, 1000),
    stretch(56, 58, 0, 800),
    stretch(59, 60, 0, 1000),
    stretch(61, 70, 100, 1000),
  ]

  expect plan.close_up_to(61) == [Entry<Text> { key: "shower", time: 61, change: 300 }]
  expect plan.opening == 350
  expect plan.limits_between(least, most) == [stretch(least, most, 100, 1000)]
}

test "the ceiling that's kept is the closing time's, and it binds, saves and loads like any other" {
  var plan = tank()
  plan.apply([
    :set_ceiling(50, 59, 1500),
    :set_ceiling(60, 69, 1200),
    :add("rain", 50, 650),
    :add("leak", 70, -200),
  ])
  _ = plan.close_up_to(65)
  expect plan.add("late", 3, 101) fails :above_ceiling(Breach { time: 3, level: 1201, limit: 1200 })
  expect plan.set_ceiling(0, 10, 1000) fails :above_ceiling(Breach {
    time: 0,
    level: 1100,
    limit: 1000,
  })

  for closed in [plan, reloaded(plan)] {
    expect closed.opening == 1100 and closed.limits == tank().limits
    expect closed.entries() == [Entry<Text> { key: "leak", time: 70, change: -200 }]
    expect closed.limits_between(0, 80) == [stretch(0, 69, 100, 1200), stretch(70, 80, 100, 1000)]
  }
}

test "a plan still loads once a setting has replaced the ceiling that its opening level needed" {
  var plan = tank()
  plan.apply([:set_ceiling(50, most, 1500), :add("rain", 50, 900)])
  _ = plan.close_up_to(50)
  plan.apply([:add("spill", least, -500), :set_ceiling(least, most, 1000)])
  expect plan.opening == 1350
    and plan.limits_between(least, most) == [stretch(least, most, 100, 1000)]
  expect_same_plan(reloaded(plan), plan)
}

test "closing an earlier time again drops the kept ceiling, once the level no longer needs it" {
  var plan = tank()
  plan.set_ceiling(50, most, 1500)
  plan.add("rain", 50, 900)
  _ = plan.close_up_to(50)
  plan.add("late", 3, -400)
  expect plan.close_up_to(10) == [Entry<Text> { key: "late", time: 3, change: -400 }]
  expect plan.opening == 950
  expect plan.limits_between(least, most)
    == [stretch(least, 10, 100, 1000), stretch(11, most, 100, 1500)]
  expect plan.largest_deposit(10) == 50 and plan.largest_deposit(11) == 550
}

test "one closing keeps a ceiling, and the next keeps a floor in its place" {
  var plan = tank()
  plan.apply([
    :set_ceiling(50, 59, 1500),
    :set_floor(60, 69, 0),
    :add("rain", 50, 900),
    :add("burst", 60, -1320),
    :add("refill", 70, 400),
  ])
  _ = plan.close_up_to(55)
  expect plan.opening == 1350
  expect plan.limits_between(least, most)
    == [stretch(least, 59, 100, 1500), stretch(60, 69, 0, 1000), stretch(70, most, 100, 1000)]

  expect plan.close_up_to(60) == [Entry<Text> { key: "burst", time: 60, change: -1320 }]
  expect plan.opening == 30
  expect plan.limits_between(least, most)
    == [stretch(least, 69, 0, 1000), stretch(70, most, 100, 1000)]
}

test "closing just the first possible time keeps the ceiling that its level needs" {
  var plan = tank()
  plan.apply([:set_ceiling(least, 11, 1400), :add("spring", least, 700), :add("spill", 12, -700)])
  expect plan.close_up_to(least) == [Entry<Text> { key: "spring", time: least, change: 700 }]
  expect plan.opening == 1300 and plan.level_at(12) == 250
  expect plan.limits_between(least, most)
    == [stretch(least, 11, 100, 1400), stretch(12, most, 100, 1000)]
}
