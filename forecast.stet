// Works out what some changes would do to a tree's running totals, without making them.

import ./span { Span }
import ./tree { Amount, Tree }

// An amount that's added to every running total from its time on.
pub data Shift { time: Int, amount: Amount }

// The first time at which the shifts would put the running total outside a span, and the total that
// it would have. It assumes that every total is inside the span without them.
pub fn first_breach<K: Ordered + Copy + Owned>(
  tree: Tree<K>,
  allowed: Span,
  take shifts: List<Shift>,
) -> (Int, i128)? {
  proved require tree.is_sound()

  shifts.sort_by(shift => shift.time)

  // Between one shift and the next, every total moves by the same offset.
  var offset: i128 = 0
  for index, shift in shifts {
    offset += shift.amount
    var until = Int.max_value()
    if shifts.get(index + 1) is some(next) {
      if next.time == shift.time { continue }
      until = next.time - 1
    }

    if tree.first_outside(shift.time, until, allowed.shifted(-offset)) is some(time) {
      return (time, tree.total_at(time) + offset)
    }
  }

  none
}
