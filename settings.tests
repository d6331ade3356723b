type Day = Int where 0 <= it <= 5
type Small = Int where -2 <= it <= 2

fn settings_of(drawn: [(Side, Day, Day, Small)]) -> List<Setting> {
  drawn.map(((side, one, other, offset)) => Setting {
    side,
    first: min(one, other),
    last: max(one, other),
    offset,
  })
}

test "the shifts move the limits as making the settings does" (
  held: List<(Side, Day, Day, Small)>,
  added: List<(Side, Day, Day, Small)>,
) {
  var before = Ledger<Int>.new()
  before.set_offsets(settings_of(held))
  var after = copy before, shifts = List<Shift>()
  after.set_offsets(settings_of(added))

  add_shifts(before, settings_of(added), edit shifts)
  for side in Side.all {
    for time in -1..=6 {
      so_far = shifts.filter(shift => shift.track == :offset(side) and shift.time <= time)
      expect before.offset_at(side, time) + so_far.sum(shift => shift.amount)
        == after.offset_at(side, time)
    }
  }
}
