// Worked examples of saving a plan and loading it.

import levels { BadOpening, Breach, Limits, Plan }
import ./saving { reloaded_through_doubles }
import ./tank { barley, least, most, stretch, tank }

test "a plan that's saved again after closing comes back with its new opening level" {
  var plan = tank()
  expect plan.save().opening == 600
  _ = plan.close_up_to(20)

  loaded = Plan<Text>.load(plan.save())
  expect loaded.level_at(28) == 450
  expect loaded.opening == 950 and loaded.entries() == [barley]
}

test "an altered value that breaks a limit or repeats a key is refused" {
  var short = tank().save()
  short.entries[2].change = -900
  expect Plan<Text>.load(short) fails :below_floor(Breach { time: 28, level: 50, limit: 100 })

  var repeated = tank().save()
  repeated.entries[2].key = "orchard"
  expect Plan<Text>.load(repeated) fails :duplicate_key("orchard")
}

test "a value is refused if its own limits are backward, whatever its stretches say" {
  var saved = tank().save()
  saved.limits = Limits { floor: 1000, ceiling: 100 }
  expect Plan<Text>.load(saved) fails BadOpening { .. }
}

test "altered stretches are taken as a batch's settings are" {
  var saved = tank().save()
  saved.stretches = [stretch(5, 9, 0, 700), stretch(0, 6, 200, 800)]
  expect Plan<Text>.load(saved).limits_between(least, most) == [
    stretch(least, -1, 100, 1000),
    stretch(0, 6, 200, 800),
    stretch(7, 9, 0, 700),
    stretch(10, most, 100, 1000),
  ]

  saved.stretches[0].last = 4
  expect Plan<Text>.load(saved) fails :backward_times(5, 4)
}

test "a new tank survives a JSON tool that keeps numbers as doubles" {
  loaded = reloaded_through_doubles(Plan<Text>.new(Limits { floor: 100, ceiling: 1000 }, 600))
  expect loaded.size() == 0 and loaded.opening == 600
  expect loaded.limits_between(least, most) == [stretch(least, most, 100, 1000)]
}
