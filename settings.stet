// Works out what a batch's settings would do to a ledger's limits, without making them.

import ./forecast { Shift, moved_by }
import ./ledger { Ledger, Setting, latest }
import ./tracks { Side, Track }
import ./tree { visits }

// Adds the shifts that would take the ledger's limits to those that the settings leave.
pub fn add_shifts<K: Key + Ordered + Copy + Owned>(
  ledger: Ledger<K>,
  settings: [Setting],
  edit shifts: List<Shift>,
) {
  proved require ledger.can_take(settings)
  claim every time: Int {
    moved_by(shifts, :level, time) == moved_by(old shifts, :level, time)
  }

  claim every side: Side, time: Int {
    moved_by(shifts, :limit(side), time)
      == moved_by(old shifts, :limit(side), time) + ledger.moved_by_settings(settings, side, time)
  }

  claim if settings.is_empty() { shifts.size == (old shifts).size and visits() == 0 }

  if settings.is_empty() { return }
  winners = find_winners(settings)
  add_side(ledger, settings, winners, :floor, edit shifts)
  add_side(ledger, settings, winners, :ceiling, edit shifts)
}

// Settles the overlaps, by making the settings in an empty ledger with their positions for values.
// Its limit at each time is then the position of the setting that wins there, from 1, or else 0.
fn find_winners(settings: [Setting]) -> Ledger<Int> {
  claim names_winners(result, settings)

  var winners = Ledger<Int>.new()
  for index, setting in settings {
    invariant names_winners(winners, settings[..index])

    winners.set_limit(Setting { ..setting, total: index + 1 })
  }

  winners
}

// Walks through time, and stops wherever the winner changes, or the limit that a winner replaces.
fn add_side<K: Key + Ordered + Copy + Owned>(
  ledger: Ledger<K>,
  settings: [Setting],
  winners: Ledger<Int>,
  side: Side,
  edit shifts: List<Shift>,
) {
  proved require ledger.can_take(settings), names_winners(winners, settings)
  claim every track: Track, time: Int {
    moved_by(shifts, track, time) - moved_by(old shifts, track, time)
      == if track == :limit(side) { ledger.moved_by_settings(settings, side, time) } else { 0 }
  }

  var first = Int.min_value()
  loop {
    invariant every track: Track, time: Int {
      moved_by(shifts, track, time) - moved_by(old shifts, track, time)
        == if track == :limit(side) and time < first {
          ledger.moved_by_settings(settings, side, time)
        } else {
          0
        }
    }

    decreases Int.max_value() - first

    var last = winners.end_of_stretch(side, first)
    winner = Int(winners.limit_at(side, first))
    if winner > 0 {
      last = min(last, ledger.end_of_stretch(side, first))
      prove settings.has(settings[winner - 1]) and settings[winner - 1].side == side
      amount = settings[winner - 1].total - ledger.limit_at(side, first)
      shift_between(:limit(side), first, last, amount, edit shifts)
    }

    if last == Int.max_value() { return }
    first = last + 1
  }
}

fn shift_between(
  track: Track,
  first: Int,
  last: Int,
  amount: tree.Amount,
  edit shifts: List<Shift>,
) {
  proved require first <= last
  claim every other: Track, time: Int {
    moved_by(shifts, other, time) - moved_by(old shifts, other, time)
      == if other == track and first <= time <= last { amount } else { 0 }
  }

  shifts.push(Shift { track, time: first, amount })
  if last < Int.max_value() {
    shifts.push(Shift { track, time: last + 1, amount: -amount })
  }
}

spec fn names_winners(winners: Ledger<Int>, settings: [Setting]) -> Bool {
  every side: Side, time: Int {
    winner = winners.limit(side, time)
    0 <= winner <= settings.size
      and latest(settings, side, time) == if winner > 0 { settings[winner - 1] } else { none }
  }
}
