import ./tree { Item }

type Day = Int where 0 <= it <= 5
type Small = Int where -9 <= it <= 9

fn total_at(changes: [(Day, Small)], time: Int) -> i128 {
  changes.sum(((day, change)) => if day <= time { i128(change) } else { 0 })
}

test "it finds the breach that a scan finds" (
  held: List<(Day, Small)>,
  added: List<(Day, Small)>,
  slack: Day,
) {
  var tree: Tree<Int> = :empty
  for key, (time, change) in held { tree.insert(Item<Int> { source: :entry(key), time, change }) }
  tight = tree.extremes(-1, 5)
  allowed = Span { low: tight.low - slack, high: tight.high + slack }

  totals = List.filled_by(6, time => (Int(time), total_at(held, time) + total_at(added, time)))
  expected = totals.first_where(((_, total)) => total < allowed.low or total > allowed.high)
  shifts = added.map(((time, amount)) => Shift { time, amount })
  expect first_breach(tree, allowed, shifts) == expected
}
