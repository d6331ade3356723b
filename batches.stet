// The steps by which `apply` and `check` judge a batch, none of which changes the plan. The edits
// of entries become a draft, and the rest become settings. Then the two are checked together
// against the limits.

part of levels

// What the batch would leave under each key that it touches. It fails for the first edit that
// misuses a key or has backward times.
fn Plan.draft(self, edits: [Edit<K>]) -> Draft<K> fails Refusal<K> {
  claim succeeds == @is_well_formed(edits)
  claim if fails refusal { @explains(edits, refusal) }
  claim if succeeds { @is_draft_of(edits, result) and result.size <= edits.size }

  var draft = Draft<K>()
  for index, step in edits {
    invariant @is_well_formed(edits[..index]), @is_draft_of(edits[..index], draft)
    invariant draft.size <= index

    match step {
      :add(key, time, change) => {
        if @ledger.get_after(draft, key) is not none { fail :duplicate_key(key) }
        draft[key] = Dated { time, change }
      }
      :remove(key) => {
        if @ledger.get_after(draft, key) is none { fail :unknown_key(key) }
        draft[key] = none
      }
      :reschedule(key, time) => {
        dated = @ledger.get_after(draft, key) else fail :unknown_key(key)
        draft[key] = Dated { ..dated, time }
      }
      :set_floor(first, last, _) | :set_ceiling(first, last, _) => {
        if first > last { fail :backward_times(first, last) }
      }
    }
  }

  draft
}

// A batch's settings, in order.
fn Plan.settings_in(self, edits: [Edit<K>]) -> List<Setting> {
  proved require @is_well_formed(edits)
  claim @are_settings_of(edits, result), @are_possible(result)
  claim if sets_no_limit(edits) { result.is_empty() }

  var settings = List<Setting>()
  for index, step in edits {
    invariant @are_settings_of(edits[..index], settings), @are_possible(settings)

    match step {
      :set_floor(first, last, floor) => settings.push(@limits.setting(:floor, first, last, floor))
      :set_ceiling(first, last, ceiling) =>
        settings.push(@limits.setting(:ceiling, first, last, ceiling))
      :add(_, _, _) | :remove(_) | :reschedule(_, _) => {}
    }
  }

  settings
}

// Fails for the first time at which the draft and the settings would leave a limit broken.
fn Plan.check_limits(self, draft: Draft<K>, settings: [Setting]) fails Refusal<K> {
  proved require @are_possible(settings)
  claim if settings.is_empty() {
    tree.visits() <= draft.size * (budget.shifts_per_entry + budget.checked_entry * @log_size())
  }

  claim succeeds == every time: Int { @holds_with(draft, settings, time) }
  claim if fails refusal {
    breach_of(refusal) is some((side, breach))
      and breach.level == @level_with(draft, breach.time)
      and is_broken(
        side,
        breach,
        @limit_with(settings, :floor, breach.time),
        @limit_with(settings, :ceiling, breach.time),
      )
      and every time: Int {
        if time < breach.time { @holds_with(draft, settings, time) }
      }
  }

  var shifts = @ledger.shifts(draft)
  add_shifts(@ledger, settings, edit shifts)
  (time, totals) = forecast.first_breach(@ledger.by_time, @allowed_reach(), shifts) else return
  proof leaves_possible_limits(self, settings)
  prove @opening + totals.get(:level) == @level_with(draft, time)
  prove @limits.floor + totals.get(:offset(:floor)) == @limit_with(settings, :floor, time)
  prove @limits.ceiling + totals.get(:offset(:ceiling)) == @limit_with(settings, :ceiling, time)

  level = @opening + totals.level
  Limits { floor, ceiling } = @limits.at_offsets(totals.floor_offset, totals.ceiling_offset)
  if level < floor { fail :below_floor(Breach { time, level, limit: floor }) }
  fail :above_ceiling(Breach { time, level, limit: ceiling })
}

// Only these steps are described in the terms below, which are never compiled.

spec fn Plan.level_with(self, draft: Draft<K>, time: Int) -> Int {
  @level(time) + @ledger.moved_by_draft(draft, time)
}

spec fn Plan.limit_with(self, settings: [Setting], side: Side, time: Int) -> Int {
  @limit(side, time) + @ledger.moved_by_settings(settings, side, time)
}

spec fn Plan.holds_with(self, draft: Draft<K>, settings: [Setting], time: Int) -> Bool {
  @limit_with(settings, :floor, time)
    <= @level_with(draft, time)
    <= @limit_with(settings, :ceiling, time)
}

// Making the settings would leave the limits that the edits call for.
spec fn Plan.are_settings_of(self, edits: [Edit<K>], settings: [Setting]) -> Bool {
  every side: Side, time: Int {
    @limit_after(edits, side, time) == @limit_with(settings, side, time)
  }
}

// Each setting would make its limit an Int.
spec fn Plan.are_possible(self, settings: [Setting]) -> Bool {
  every setting in settings {
    Int.min_value() <= @base_limit(setting.side) + setting.offset <= Int.max_value()
  }
}

// Committing the draft would leave the entries and levels that the edits call for.
spec fn Plan.is_draft_of(self, edits: [Edit<K>], draft: Draft<K>) -> Bool {
  (every key: K {
    @entry_after(edits, key)
      == if @ledger.get_after(draft, key) is some(dated) { dated.with_key(key) } else { none }
  }) and every time: Int { @level_after(edits, time) == @level_with(draft, time) }
}
