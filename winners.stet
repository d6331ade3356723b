// Settles the overlaps among a batch's settings, where the later one wins.

import ./ledger { Ledger, Setting, latest }
import ./tracks { Side }

// Which setting wins for each limit at each time. A ledger already lets a later value replace an
// earlier one, so this borrows one for the job. In place of an offset it holds the winner's index
// plus 1, or 0 where there's none.
pub type Winners { ranks: Ledger<Int> }

pub fn Winners.among(settings: [Setting]) -> Winners {
  claim result.are_right_for(settings)

  var winners = Winners { ranks: Ledger.new() }
  for index, setting in settings {
    invariant winners.are_right_for(settings[..index])

    winners.ranks.set_offset(Setting { ..setting, offset: index + 1 })
  }

  winners
}

// The index of the setting that wins at a time, or none if no setting covers it.
pub fn Winners.index_at(self, side: Side, time: Int) -> Int? {
  rank = Int(@ranks.offset_at(side, time))
  if rank > 0 { rank - 1 } else { none }
}

// The last time before the winner next changes.
pub fn Winners.end_of_stretch(self, side: Side, from: Int) -> Int {
  @ranks.end_of_stretch(side, from)
}

pub spec fn Winners.are_right_for(self, settings: [Setting]) -> Bool {
  every side: Side, time: Int {
    rank = @ranks.offset(side, time)
    0 <= rank <= settings.size
      and latest(settings, side, time) == if rank > 0 { settings[rank - 1] } else { none }
  }
}
