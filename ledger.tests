type Name = Int where 0 <= it <= 4
type Day = Int where 0 <= it <= 3

test "both orders have each key's latest entry, and no other" (steps: List<(Name, Day?, Amount)>) {
  var ledger = Ledger<Int>.new(), model = List<Entry<Int>>()
  for (key, day, change) in steps {
    ledger.set(key, day.map(time => Dated { time, change }))
    model.retain(entry => entry.key != key)
    if day is some(time) { model.push(Entry { key, time, change }) }

    expect ledger.by_time.between(0, 3) == model.sorted_by(entry => (entry.time, entry.key))
    expect ledger.by_key
      == Map.of(model, entry => (entry.key, Dated { time: entry.time, change: entry.change }))
  }
}

type Small = Int where -2 <= it <= 2

test "a limit has the latest offset that was set, and a step only where it changes" (
  settings: List<(Side, Day, Day, Small)>,
) {
  var ledger = Ledger<Int>.new(), model = Map<(Side, Int), Int>()
  for (side, one, other, offset) in settings {
    (first, last) = (min(one, other), max(one, other))
    ledger.set_offset(Setting { side, first, last, offset })
    for time in first..=last { model[(side, time)] = offset }
  }

  for side in Side.all {
    var end = Int.max_value()
    for time in reverse -1..=4 {
      offset = model.get((side, time)) else 0
      expect ledger.by_time.total_at(:offset(side), time) == offset
      expect ledger.end_of_stretch(side, time) == end

      changes_here = offset != (model.get((side, time - 1)) else 0)
      expect ledger.steps.has((side, time)) == changes_here
      if changes_here { end = time - 1 }
    }
  }
}

test "closing leaves no entry at the closed times, and no step but to the given offsets" (
  entries: List<(Day, Small)>,
  settings: List<(Side, Day, Day, Small)>,
  last: Day,
  floor_offset: Small,
  ceiling_offset: Small,
) {
  var ledger = Ledger<Int>.new()
  for key, (time, change) in entries { ledger.set(key, Dated { time, change }) }
  for (side, one, other, offset) in settings {
    ledger.set_offset(Setting { side, first: min(one, other), last: max(one, other), offset })
  }

  before = ledger
  expect ledger.close_up_to(last, floor_offset, ceiling_offset) == before.by_time.between(0, last)
  expect ledger.by_time.between(0, 3) == before.by_time.between(last + 1, 3)
  expect ledger.by_key == before.by_key.filter((_, dated) => dated.time > last)
  expect ledger.steps.keys().all(((_, time)) => time > last or time == Int.min_value())
  for side in Side.all {
    offset = if side is :floor { floor_offset } else { ceiling_offset }
    expect ledger.steps.has((side, Int.min_value())) == (offset != 0)
    expect ledger.offset_at(side, last) == offset
    for time in last + 1..=4 {
      expect ledger.offset_at(side, time) == before.offset_at(side, time)
    }
  }
}
