// Worked examples of saving a plan and loading it.

import levels { Edit, Plan }
import ./tank { barley, tank }

test "a plan that's saved again after closing comes back with its new opening level" {
  var plan = tank()
  (limits, opening) = (plan.limits, plan.opening)
  _ = plan.close_up_to(20)

  var loaded = Plan<Text>.new(limits, opening)
  loaded.apply(plan.entries().map(entry => Edit<Text>.add(entry.key, entry.time, entry.change)))
  expect loaded.level_at(28) == 450
  expect loaded.opening == 950 and loaded.entries() == [barley]
}
