// Does anything at all to a plan, with numbers within ±10^15, and passes it through a JSON tool
// that keeps numbers as doubles.

import levels { Limits, Plan }
import ./helpers/reloading { reloaded_through_doubles }
import ./helpers/tank { expect_same_plan, least, most }

type Number = Int where -1_000_000_000_000_000 <= it <= 1_000_000_000_000_000

// A setting with no first time is from the first possible one, and with no last is for ever.
type Action =
  | add(Number, Number)
  | set_floor(Number?, Number?, Number)
  | set_ceiling(Number?, Number?, Number)
  | close(Number)

test "a plan survives doubles, whatever was done to it" (
  numbers: [Number; 3],
  actions: List<Action>,
) {
  levels = numbers.sorted()
  var plan = Plan<Text>.new(Limits { floor: levels[0], ceiling: levels[2] }, levels[1])
  for index, action in actions {
    // Many are refused, which leaves the plan as it was.
    {
      match action {
        :add(time, change) => plan.add("entry {index}", time, change)
        :set_floor(first, last, floor) => plan.set_floor(first else least, last else most, floor)
        :set_ceiling(first, last, ceiling) =>
          plan.set_ceiling(first else least, last else most, ceiling)
        :close(time) => _ = plan.close_up_to(time)
      }
    } catch _ {}

    expect_same_plan(reloaded_through_doubles(plan), plan)
  }
}
