// Works out what some changes would do to a tree's running totals, without making them.

import ./span { Span }
import ./tree { Amount, Tree, max_change, visits }

// An amount that's added to every running total from its time on.
pub data Shift { time: Int, amount: Amount }

// The first time at which the shifts would put the running total outside a span, and the total that
// it would have. Every total has to be inside the span without them.
pub fn first_breach<K: Ordered + Copy + Owned>(
  tree: Tree<K>,
  allowed: Span,
  take shifts: List<Shift>,
) -> (Int, i128)? {
  proved require tree.is_sound(), tree.stays_in(allowed, Int.min_value(), Int.max_value())
  proved require allowed.is_within(max_change)
  claim never panics except ["deep recursion"]
  claim visits() <= (old shifts).size * (1 + 7 * tree.height())
  claim if result is some((time, total)) {
    total == tree.sum_at(:level, time) + moved_by(old shifts, time)
      and not allowed.contains(Span.only(total))
      and holds_until(tree, allowed, old shifts, time - 1)
  } else {
    holds_until(tree, allowed, old shifts, Int.max_value())
  }

  spec unsorted = shifts
  shifts.sort_by(shift => shift.time)
  prove every time: Int { moved_by(shifts, time) == moved_by(unsorted, time) }

  // Between one shift and the next, every total moves by the same offset.
  var offset: i128 = 0
  for index, shift in shifts {
    // The offset is the sum of the shifts so far, and no breach comes before the next one.
    invariant offset == shifts[..index].sum(done => done.amount)
    invariant -index * max_change <= offset <= index * max_change
    invariant visits() <= index * (1 + 7 * tree.height())
    invariant holds_until(
      tree,
      allowed,
      shifts,
      if index < shifts.size { shifts[index].time - 1 } else { Int.max_value() },
    )

    offset += shift.amount
    var until = Int.max_value()
    if shifts.get(index + 1) is some(next) {
      if next.time == shift.time { continue }
      until = next.time - 1
    }

    prove every time in shift.time..=until { moved_by(shifts, time) == offset } by {
      is_prefix_sum(shifts, index + 1, time)
    }

    if tree.first_outside(shift.time, until, allowed.minus(Span.only(offset))) is some(time) {
      return (time, tree.total_at(:level, time) + offset)
    }
  }

  none
}

// The claims above are written in terms of these definitions, which are never compiled.

pub spec fn Shift.amount_by(self, time: Int) -> Int {
  if @time <= time { @amount } else { 0 }
}

// How far the shifts move the running total at a time.
pub spec fn moved_by(shifts: [Shift], time: Int) -> Int {
  shifts.sum(shift => shift.amount_by(time))
}

// With the shifts, every running total up to and including a time is in the span.
pub spec fn holds_until<K: Ordered + Copy + Owned>(
  tree: Tree<K>,
  allowed: Span,
  shifts: [Shift],
  until: Int,
) -> Bool {
  every time: Int {
    if time <= until {
      allowed.low <= tree.sum_at(:level, time) + moved_by(shifts, time) <= allowed.high
    }
  }
}

proof fn is_prefix_sum(shifts: [Shift], count: Int, time: Int) {
  require 0 <= count <= shifts.size
  require every index, shift in shifts { (index < count) == (shift.time <= time) }
  claim moved_by(shifts, time) == shifts[..count].sum(shift => shift.amount)

  if shifts.size > 0 {
    is_prefix_sum(shifts[..shifts.size - 1], min(count, shifts.size - 1), time)
  }
}
