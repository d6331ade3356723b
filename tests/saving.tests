// Worked examples of saving a plan and loading it.

import json
import levels { BadOpening, Breach, Entry, Limits, Plan, Saved, SavedStretch }
import ./helpers/pieces { additions_of, reloaded_in_pieces }
import ./helpers/reloading { reloaded_through_doubles }
import ./helpers/tank { barley, least, most, stretch, tank }

test "a plan that's saved again after closing comes back with its new opening level" {
  var plan = tank()
  expect plan.save().opening == 600
  _ = plan.close_up_to(20)

  loaded = Plan<Text>.load(plan.save())
  expect loaded.level_at(28) == 450
  expect loaded.opening == 950 and loaded.entries() == [barley]
}

test "an altered value that breaks a limit or repeats a key is refused" {
  var short = tank().save()
  short.entries[2].change = -900
  expect Plan<Text>.load(short) fails :below_floor(Breach { time: 28, level: 50, limit: 100 })

  var repeated = tank().save()
  repeated.entries[2].key = "orchard"
  expect Plan<Text>.load(repeated) fails :duplicate_key("orchard")
}

test "a value is refused if its own limits are backward, whatever its stretches say" {
  var saved = tank().save()
  saved.limits = Limits { floor: 1000, ceiling: 100 }
  expect Plan<Text>.load(saved) fails BadOpening { .. }
}

test "an opening level only has to suit the limits in force" {
  var saved = Plan<Text>.new(Limits { floor: 100, ceiling: 1000 }, 600).save()
  saved.opening = 1350
  expect Plan<Text>.load(saved) fails :above_ceiling(Breach {
    time: least,
    level: 1350,
    limit: 1000,
  })

  saved.stretches[0].ceiling = 1500
  expect Plan<Text>.load(saved).save() == saved
}

test "altered stretches are taken as a batch's settings are" {
  var saved = tank().save()
  saved.stretches = [
    SavedStretch { first: 5, last: 9, floor: 0, ceiling: 700 },
    SavedStretch { first: 0, last: 6, floor: 200, ceiling: 800 },
  ]
  expect Plan<Text>.load(saved).limits_between(least, most) == [
    stretch(least, -1, 100, 1000),
    stretch(0, 6, 200, 800),
    stretch(7, 9, 0, 700),
    stretch(10, most, 100, 1000),
  ]

  saved.stretches[0].last = 4
  expect Plan<Text>.load(saved) fails :backward_times(5, 4)
}

test "a new tank survives a JSON tool that keeps numbers as doubles" {
  loaded = reloaded_through_doubles(Plan<Text>.new(Limits { floor: 100, ceiling: 1000 }, 600))
  expect loaded.size() == 0 and loaded.opening == 600
  expect loaded.limits_between(least, most) == [stretch(least, most, 100, 1000)]
}

test "settings from the first possible time and for ever are written with no such number" {
  var plan = tank()
  plan.apply([:set_floor(least, 5, 50), :set_ceiling(50, most, 1500)])
  expect json.encode(plan.save())
    == `{"limits":{"floor":100,"ceiling":1000},"opening":600,`
      + `"entries":[{"key":"orchard","time":12,"change":"-350"},`
      + `{"key":"tanker","time":20,"change":"700"},{"key":"barley","time":28,"change":"-500"}],`
      + `"stretches":[{"last":5,"floor":50,"ceiling":1000},`
      + `{"first":6,"last":49,"floor":100,"ceiling":1000},{"first":50,"floor":100,"ceiling":1500}]}`

  loaded = reloaded_through_doubles(plan)
  expect loaded.entries() == tank().entries()
  expect loaded.limits_between(least, most)
    == [stretch(least, 5, 50, 1000), stretch(6, 49, 100, 1000), stretch(50, most, 100, 1500)]
}

// The tank, with its entries out of order, its changes without quotes, and no stretch.
const handwritten = `{"limits":{"floor":100,"ceiling":1000},"opening":600,`
  + `"entries":[{"key":"barley","time":28,"change":-500},{"key":"tanker","time":20,"change":700},`
  + `{"key":"orchard","time":12,"change":-350}],"stretches":[]}`

test "JSON that was written by hand loads" {
  expect Plan<Text>.load(json.decode<Saved<Text>>(handwritten)).save() == tank().save()
}

test "JSON isn't read if a change is too large, or a number has an exponent" {
  (number, rewritten) = each(("-500", `"18446744073709551617"`), ("1000", "1e3"), ("1000", "1.0E7"))
  expect json.decode<Saved<Text>>(handwritten.replace(number, rewritten)) fails json.Error { .. }
}

test "a value is refused for its own limits, then a key, then a stretch, and then a breach" {
  pond = Entry<Text> { key: "pond", time: 2, change: -900 }
  var saved = Saved<Text> {
    limits: Limits { floor: 1000, ceiling: 100 },
    opening: 600,
    entries: [pond, pond],
    stretches: [SavedStretch { first: 9, last: 8, floor: 0, ceiling: 1000 }],
  }

  expect Plan<Text>.load(saved) fails BadOpening { opening: 600, .. }
  saved.limits = Limits { floor: 100, ceiling: 1000 }
  expect Plan<Text>.load(saved) fails :duplicate_key("pond")
  saved.entries = [pond]
  expect Plan<Text>.load(saved) fails :backward_times(9, 8)
  saved.stretches = []
  expect Plan<Text>.load(saved) fails :below_floor(Breach { time: 2, level: -300, limit: 100 })
}

test "a loaded plan works like any other, and shares nothing with the first or the saved value" {
  var plan = tank()
  plan.set_floor(30, 40, 400)
  saved = plan.save()

  var loaded = Plan<Text>.load(saved)
  expect loaded.add("tanker", 50, 0) fails :duplicate_key("tanker")
  expect loaded.largest_withdrawal(20) == 50 and loaded.earliest_fit(-300, 0) == 41
  loaded.remove("barley")
  expect loaded.largest_withdrawal(20) == 550
  expect plan.largest_withdrawal(20) == 50 and saved.entries.size == 3
}

test "pieces load in one batch, though their entries wouldn't be accepted one at a time" {
  var plan = tank()
  plan.apply([:add("big delivery", 25, 500), :add("big order", 25, -500)])

  empty = Plan<Text>.new(plan.limits, plan.opening)
  expect empty.check(additions_of(plan)[..3]) fails :above_ceiling(Breach {
    time: 25,
    level: 1450,
    limit: 1000,
  })

  loaded = reloaded_in_pieces(plan)
  expect loaded.entries() == plan.entries() and loaded.level_at(25) == 950
}
