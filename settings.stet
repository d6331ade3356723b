// Works out what a batch's settings would do to a ledger's limits, without making them.

import ./forecast { Shift, moved_by }
import ./ledger { Ledger, Setting }
import ./tracks { Side, Track }
import ./tree { visits }
import ./winners { Winners }

// Adds the shifts that would take the ledger's limits to those that the settings leave.
pub fn add_shifts<K: Key + Ordered + Copy + Owned>(
  ledger: Ledger<K>,
  settings: [Setting],
  edit shifts: List<Shift>,
) {
  proved require ledger.can_take(settings)
  claim every time: Int {
    moved_by(shifts, :level, time) == moved_by(old shifts, :level, time)
  }

  claim every side: Side, time: Int {
    moved_by(shifts, :offset(side), time)
      == moved_by(old shifts, :offset(side), time) + ledger.moved_by_settings(settings, side, time)
  }

  claim if settings.is_empty() { shifts.size == (old shifts).size and visits() == 0 }

  if settings.is_empty() { return }
  winners = Winners.among(settings)
  add_side(ledger, settings, winners, :floor, edit shifts)
  add_side(ledger, settings, winners, :ceiling, edit shifts)
}

// Walks through time, and stops wherever the winner changes, or the limit that a winner replaces.
fn add_side<K: Key + Ordered + Copy + Owned>(
  ledger: Ledger<K>,
  settings: [Setting],
  winners: Winners,
  side: Side,
  edit shifts: List<Shift>,
) {
  proved require ledger.can_take(settings), winners.are_right_for(settings)
  claim every track: Track, time: Int {
    moved_by(shifts, track, time) - moved_by(old shifts, track, time)
      == if track == :offset(side) { ledger.moved_by_settings(settings, side, time) } else { 0 }
  }

  var first = Int.min_value()
  loop {
    invariant every track: Track, time: Int {
      moved_by(shifts, track, time) - moved_by(old shifts, track, time)
        == if track == :offset(side) and time < first {
          ledger.moved_by_settings(settings, side, time)
        } else {
          0
        }
    }

    decreases Int.max_value() - first

    var last = winners.end_of_stretch(side, first)
    if winners.index_at(side, first) is some(winner) {
      last = min(last, ledger.end_of_stretch(side, first))
      amount = settings[winner].offset - ledger.offset_at(side, first)
      shift_between(:offset(side), first, last, amount, edit shifts)
    }

    if last == Int.max_value() { return }
    first = last + 1
  }
}

fn shift_between(
  track: Track,
  first: Int,
  last: Int,
  amount: tree.Amount,
  edit shifts: List<Shift>,
) {
  proved require first <= last
  claim every other: Track, time: Int {
    moved_by(shifts, other, time) - moved_by(old shifts, other, time)
      == if other == track and first <= time <= last { amount } else { 0 }
  }

  shifts.push(Shift { track, time: first, amount })
  if last < Int.max_value() {
    shifts.push(Shift { track, time: last + 1, amount: -amount })
  }
}
