// Worked examples of saving a plan and loading it.

import json
import levels { BadOpening, Breach, Limits, Plan, SavedStretch }
import ./saving { reloaded_through_doubles }
import ./tank { barley, least, most, stretch, tank }

test "a plan that's saved again after closing comes back with its new opening level" {
  var plan = tank()
  expect plan.save().opening == 600
  _ = plan.close_up_to(20)

  loaded = Plan<Text>.load(plan.save())
  expect loaded.level_at(28) == 450
  expect loaded.opening == 950 and loaded.entries() == [barley]
}

test "an altered value that breaks a limit or repeats a key is refused" {
  var short = tank().save()
  short.entries[2].change = -900
  expect Plan<Text>.load(short) fails :below_floor(Breach { time: 28, level: 50, limit: 100 })

  var repeated = tank().save()
  repeated.entries[2].key = "orchard"
  expect Plan<Text>.load(repeated) fails :duplicate_key("orchard")
}

test "a value is refused if its own limits are backward, whatever its stretches say" {
  var saved = tank().save()
  saved.limits = Limits { floor: 1000, ceiling: 100 }
  expect Plan<Text>.load(saved) fails BadOpening { .. }
}

test "an opening level only has to suit the limits in force" {
  var saved = Plan<Text>.new(Limits { floor: 100, ceiling: 1000 }, 600).save()
  saved.opening = 1350
  expect Plan<Text>.load(saved) fails :above_ceiling(Breach {
    time: least,
    level: 1350,
    limit: 1000,
  })

  saved.stretches[0].ceiling = 1500
  expect Plan<Text>.load(saved).save() == saved
}

test "altered stretches are taken as a batch's settings are" {
  var saved = tank().save()
  saved.stretches = [
    SavedStretch { first: 5, last: 9, floor: 0, ceiling: 700 },
    SavedStretch { first: 0, last: 6, floor: 200, ceiling: 800 },
  ]
  expect Plan<Text>.load(saved).limits_between(least, most) == [
    stretch(least, -1, 100, 1000),
    stretch(0, 6, 200, 800),
    stretch(7, 9, 0, 700),
    stretch(10, most, 100, 1000),
  ]

  saved.stretches[0].last = 4
  expect Plan<Text>.load(saved) fails :backward_times(5, 4)
}

test "a new tank survives a JSON tool that keeps numbers as doubles" {
  loaded = reloaded_through_doubles(Plan<Text>.new(Limits { floor: 100, ceiling: 1000 }, 600))
  expect loaded.size() == 0 and loaded.opening == 600
  expect loaded.limits_between(least, most) == [stretch(least, most, 100, 1000)]
}

test "settings from the first possible time and for ever are written with no such number" {
  var plan = tank()
  plan.apply([:set_floor(least, 5, 50), :set_ceiling(50, most, 1500)])
  expect json.encode(plan.save())
    == `{"limits":{"floor":100,"ceiling":1000},"opening":600,`
      + `"entries":[{"key":"orchard","time":12,"change":"-350"},`
      + `{"key":"tanker","time":20,"change":"700"},{"key":"barley","time":28,"change":"-500"}],`
      + `"stretches":[{"last":5,"floor":50,"ceiling":1000},`
      + `{"first":6,"last":49,"floor":100,"ceiling":1000},{"first":50,"floor":100,"ceiling":1500}]}`

  loaded = reloaded_through_doubles(plan)
  expect loaded.entries() == tank().entries()
  expect loaded.limits_between(least, most)
    == [stretch(least, 5, 50, 1000), stretch(6, 49, 100, 1000), stretch(50, most, 100, 1500)]
}
