type Name = Int where 0 <= it <= 4
type Day = Int where 0 <= it <= 3

test "both orders have each key's latest entry, and no other" (steps: List<(Name, Day?, Amount)>) {
  var ledger = Ledger<Int>.new(), model = List<Entry<Int>>()
  for (key, day, change) in steps {
    ledger.set(key, day.map(time => Dated { time, change }))
    model.retain(entry => entry.key != key)
    if day is some(time) { model.push(Entry { key, time, change }) }

    expect ledger.by_time.between(0, 3) == model.sorted_by(entry => (entry.time, entry.key))
    expect ledger.by_key
      == Map.of(model, entry => (entry.key, Dated { time: entry.time, change: entry.change }))
  }
}
