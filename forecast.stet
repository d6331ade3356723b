// Works out what some changes would do to a tree's running totals, without making them. A
// limit is broken where the reach, which is how far the level has moved against each limit, leaves
// the allowed span (see tracks.stet).

import ./budget
import ./span { Span }
import ./tracks { Side, Totals, Track }
import ./tree { Amount, Tree, max_change, visits }

// An amount that's added to a track's running total from its time on.
pub data Shift { track: Track, time: Int, amount: Amount }

// The first time at which the shifts would put the reach outside a span, and the totals that they
// would leave there. The reach has to be inside the span at every time without them.
pub fn first_breach<K: Ordered + Copy + Owned>(
  tree: Tree<K>,
  allowed: Span,
  take shifts: List<Shift>,
) -> (Int, Totals)? {
  proved require tree.is_sound(), tree.stays_in(allowed, Int.min_value(), Int.max_value())
  proved require allowed.is_within(max_change)
  claim never panics except ["deep recursion"]
  claim visits()
    <= (old shifts).size * (1 + budget.edges_per_level * tree.height())
      + if (old shifts).is_empty() { 0 } else { budget.breach_per_level * tree.height() }
  claim if result is some((time, totals)) {
    (every track: Track {
      totals.get(track) == tree.sum_at(track, time) + moved_by(old shifts, track, time)
    })
      and totals.is_within(1 << 123)
      and not allowed.contains(totals.reach())
      and holds_until(tree, allowed, old shifts, time - 1)
  } else {
    holds_until(tree, allowed, old shifts, Int.max_value())
  }

  spec unsorted = shifts
  shifts.sort_by(shift => shift.time)
  prove every track: Track, time: Int {
    moved_by(shifts, track, time) == moved_by(unsorted, track, time)
  }

  // Between one shift and the next, each track moves by the same amount.
  var so_far = Totals {}
  for index, shift in shifts {
    // That is the sum of the shifts so far, and no breach comes before the next one.
    invariant every track: Track {
      so_far.get(track) == shifts[..index].sum(done => done.amount_on(track))
    }

    invariant so_far.is_within(index * max_change)
    invariant visits() <= index * (1 + budget.edges_per_level * tree.height())
    invariant holds_until(
      tree,
      allowed,
      shifts,
      if index < shifts.size { shifts[index].time - 1 } else { Int.max_value() },
    )

    so_far = so_far.moved(shift.track, shift.amount)
    var until = Int.max_value()
    if shifts.get(index + 1) is some(next) {
      if next.time == shift.time { continue }
      until = next.time - 1
    }

    prove every track: Track, time: Int {
      if shift.time <= time <= until { moved_by(shifts, track, time) == so_far.get(track) }
    } by {
      is_prefix_sum(shifts, index + 1, track, time)
    }

    if tree.first_outside(shift.time, until, allowed.minus(so_far.reach())) is some(time) {
      held = Totals {
        level: tree.total_at(:level, time),
        floor_offset: tree.total_at(:offset(:floor), time),
        ceiling_offset: tree.total_at(:offset(:ceiling), time),
      }

      return (time, held.plus(so_far))
    }
  }

  none
}

// The claims above are written in terms of these definitions, which are never compiled.

spec fn Shift.amount_on(self, track: Track) -> Int {
  if @track == track { @amount } else { 0 }
}

pub spec fn Shift.amount_by(self, track: Track, time: Int) -> Int {
  if @time <= time { @amount_on(track) } else { 0 }
}

// How far the shifts move a track's running total at a time.
pub spec fn moved_by(shifts: [Shift], track: Track, time: Int) -> Int {
  shifts.sum(shift => shift.amount_by(track, time))
}

spec fn reach_after<K: Ordered + Copy + Owned>(
  tree: Tree<K>,
  shifts: [Shift],
  side: Side,
  time: Int,
) -> Int {
  tree.reach_at(side, time) + moved_by(shifts, :level, time) - moved_by(shifts, :offset(side), time)
}

// With the shifts, the reach is in the span up to and including a time.
pub spec fn holds_until<K: Ordered + Copy + Owned>(
  tree: Tree<K>,
  allowed: Span,
  shifts: [Shift],
  until: Int,
) -> Bool {
  every time: Int {
    if time <= until {
      allowed.low <= reach_after(tree, shifts, :floor, time)
        and reach_after(tree, shifts, :ceiling, time) <= allowed.high
    }
  }
}

proof fn is_prefix_sum(shifts: [Shift], count: Int, track: Track, time: Int) {
  require 0 <= count <= shifts.size
  require every index, shift in shifts { (index < count) == (shift.time <= time) }
  claim moved_by(shifts, track, time) == shifts[..count].sum(shift => shift.amount_on(track))

  if shifts.size > 0 {
    is_prefix_sum(shifts[..shifts.size - 1], min(count, shifts.size - 1), track, time)
  }
}
