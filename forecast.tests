import ./tree { Item }

type Day = Int where 0 <= it <= 5
type Small = Int where -9 <= it <= 9

type Changes = List<(Track, Day, Small)>

fn total_at(changes: Changes, wanted: Track, time: Int) -> i128 {
  changes.sum(((track, day, change)) => if track == wanted and day <= time {
    i128(change)
  } else {
    0
  })
}

fn totals_at(changes: Changes, time: Int) -> Totals {
  Totals {
    level: total_at(changes, :level, time),
    floor_offset: total_at(changes, :offset(:floor), time),
    ceiling_offset: total_at(changes, :offset(:ceiling), time),
  }
}

test "it finds the breach that a scan finds" (
  held: List<(Day, Small)>,
  added: Changes,
  slack: Day,
) {
  var tree: Tree<Int> = :empty, changes = copy added
  for key, (time, change) in held {
    tree.insert(Item<Int> { source: :entry(key), time, change })
    changes.push((:level, time, change))
  }

  tight = tree.extremes(-1, 5)
  allowed = Span { low: tight.low - slack, high: tight.high + slack }

  days = List.filled_by(6, time => (Int(time), totals_at(changes, time)))
  expected = days.first_where(((_, totals)) => {
    totals.level < allowed.low + totals.floor_offset
      or totals.level > allowed.high + totals.ceiling_offset
  })

  shifts = added.map(((track, time, amount)) => Shift { track, time, amount })
  expect first_breach(tree, allowed, shifts) == expected
}
