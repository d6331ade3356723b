// A plan's entries and the steps in its limits, kept both in maps and by time. It knows each limit
// only as an offset (see offsets.stet), and doesn't judge whether the level is within the limits.

import ./budget
import ./forecast { Shift, moved_by }
import ./tracks { Side }
import ./tree { Amount, Entry, Item, Tree, bit_length, max_change, visits }

// An entry without its key.
pub data Dated { time: Int, change: Amount }

// Gives a limit an offset from one time to another, including both.
pub data Setting { side: Side, first: Int, last: Int, offset: Amount } where first <= last

pub type Ledger<K: Key + Ordered + Copy + Owned> {
  pub readonly by_key: Map<K, Dated>,

  // How far a limit rises, at each time when it changes.
  pub readonly steps: Map<(Side, Int), Amount>,
  pub readonly by_time: Tree<K>,
}
  claim @by_time.is_sound(), @by_time.is_balanced(), @by_time.is_shallow()
  claim @by_time.size() == @size(), @by_time.entry_count() == @by_key.size
  claim every item: Item<K> {
    @by_time.has(item) == match item.source {
      :entry(key) => @by_key.get(key) == Dated { time: item.time, change: item.change }
      :step(side) => @steps.get((side, item.time)) == item.change
    }
  }
  claim every _, change in @steps { change != 0 }
  claim every time: Int { @by_time.sum_at(:level, time) == @sum_at(time) }

// Edits that haven't been made yet: the entry, or none, that each key they touch would be left
// with.
pub type Draft<K: Key> = Map<K, Dated?>

pub fn Ledger.new() -> Ledger<K> { Ledger { by_key: Map(), steps: Map(), by_time: :empty } }

// The entry that a key would have if the draft were committed.
pub fn Ledger.get_after(self, draft: Draft<K>, key: K) -> Dated? {
  if draft.get(key) is some(drafted) { drafted } else { try @by_key.get(key) }
}

// How committing the draft would move the running totals.
pub fn Ledger.shifts(self, draft: Draft<K>) -> List<Shift> {
  claim every time: Int {
    moved_by(result, :level, time) == @moved_by_draft(draft, time)
  }

  claim every side: Side, time: Int { moved_by(result, :offset(side), time) == 0 }
  claim result.size <= budget.shifts_per_entry * draft.size

  var shifts = List<Shift>()
  for key, drafted in draft {
    // The prover finds this by itself for some types of key, but a user's release needs it for all.
    invariant every time: Int {
      moved_by(shifts, :level, time)
          + _rest.entry_list().sum(entry => @moved_by_entry(entry.key, entry.value, time))
        == @moved_by_draft(draft, time)
    }

    invariant every side: Side, time: Int { moved_by(shifts, :offset(side), time) == 0 }
    invariant shifts.size <= budget.shifts_per_entry * (draft.size - _rest.size())

    if @by_key.get(key) is some(before) {
      shifts.push(Shift { track: :level, time: before.time, amount: -before.change })
    }

    if drafted is some(after) {
      shifts.push(Shift { track: :level, time: after.time, amount: after.change })
    }
  }

  shifts
}

pub fn Ledger.commit(edit self, draft: Draft<K>) {
  claim every key: K { @by_key.get(key) == (old self).get_after(draft, key) }
  claim every time: Int {
    @sum_at(time) == (old self).sum_at(time) + (old self).moved_by_draft(draft, time)
  }

  claim @keeps_offsets(old self)

  spec most = (old self).size() + draft.size
  claim visits() <= budget.replacement * draft.size * bit_length(most)

  for key, drafted in draft {
    // Each key adds one entry at most, so the tree never outgrows `most`.
    invariant @size() <= most - _rest.size()
    invariant visits() <= budget.replacement * (draft.size - _rest.size()) * bit_length(most)

    proof tree.bit_length_grows(@size(), most)
    @set(key, drafted)
  }
}

// Gives a key a new entry, or none, in place of any that it had.
fn Ledger.set(edit self, key: K, dated: Dated?) {
  claim every other: K {
    @by_key.get(other) == if other == key { dated } else { (old @by_key).get(other) }
  }

  claim every time: Int {
    @sum_at(time) == (old self).sum_at(time) + (old self).moved_by_entry(key, dated, time)
  }

  claim @keeps_offsets(old self)
  claim visits() <= budget.replacement * bit_length((old self).size())
  claim @size() <= (old self).size() + 1

  if @by_key.swap_remove(key) is some(before) { @by_time.remove(before.item(key)) }
  if dated is some(after) {
    @by_key[key] = after
    @by_time.insert(after.item(key))
  }

  proof tree.balance_keeps_it_shallow(@by_time)
}

pub fn Ledger.offset_at(self, side: Side, time: Int) -> i128 {
  @by_time.total_at(:offset(side), time)
}

// The last time before a limit next changes.
pub fn Ledger.end_of_stretch(self, side: Side, from: Int) -> Int {
  claim result >= from
  claim every time in from..=result { @offset(side, time) == @offset(side, from) }
  claim result == Int.max_value() or @offset(side, result + 1) != @offset(side, from)
  claim visits() <= 2 * @by_time.height()

  step = @by_time.next_step(side, from) else return Int.max_value()
  proof tree.moves_by_its_step(@by_time, side, step)
  step.time - 1
}

// Makes the settings in order, so that a later one wins.
pub fn Ledger.set_offsets(edit self, settings: [Setting]) {
  proved require @can_take(settings)
  claim identical(@by_key, old @by_key)
  claim every side: Side, time: Int {
    @offset(side, time)
      == (old self).offset(side, time) + (old self).moved_by_settings(settings, side, time)
  }

  claim if settings.is_empty() { visits() == 0 }

  for index, setting in settings {
    invariant every side: Side, time: Int {
      @offset(side, time)
        == (old self).offset(side, time)
          + (old self).moved_by_settings(settings[..index], side, time)
    }

    @set_offset(setting)
  }
}

pub fn Ledger.set_offset(edit self, setting: Setting) {
  proved require every time: Int { is_in_one_step(@offset(setting.side, time), setting.offset) }
  claim identical(@by_key, old @by_key)
  claim every side: Side, time: Int {
    @offset(side, time)
      == if setting.covers(side, time) { setting.offset } else { (old self).offset(side, time) }
  }

  // It adds two steps at most, and then takes out those in between.
  spec most = (old self).size() + budget.steps_per_setting
  claim @size() <= most
  claim visits() <= budget.removal * (budget.setting + most - @size()) * bit_length(most)

  Setting { side, first, last, offset } = setting
  proof tree.bit_length_grows(@size(), most)
  if last < Int.max_value() {
    @set_step(side, last + 1, @offset_at(side, last + 1) - offset)
  }

  proof tree.bit_length_grows(@size(), most)
  before = if first > Int.min_value() { @offset_at(side, first - 1) } else { 0 }
  @set_step(side, first, offset - before)

  proof tree.bit_length_grows(@size(), most)
  while @by_time.next_step(side, first) is some(step) and step.time <= last {
    // Later times are out by as much as `last` is, until the steps in between are gone.
    invariant identical(@by_key, old @by_key), @offset(side, first) == offset
    invariant every other: Side, time: Int {
      if not setting.covers(other, time) {
        @offset(other, time) - (old self).offset(other, time)
          == if other == side and time > last { @offset(side, last) - offset } else { 0 }
      }
    }

    invariant @size() <= most, bit_length(@size()) <= bit_length(most)
    invariant visits()
      <= (budget.placing_steps + budget.removal * (most - @size())) * bit_length(most)
    decreases @steps.size

    @set_step(side, step.time, 0)
    proof tree.bit_length_grows(@size(), most)
  }
}

// Gives a limit a step at a time, in place of any that it had. That moves it at all later times.
fn Ledger.set_step(edit self, side: Side, time: Int, change: Amount) {
  spec was = (old self).offset(side, time) - (old @by_time).sum_before(:offset(side), time)
  claim identical(@by_key, old @by_key)
  claim every other: Side, at: Int {
    @offset(other, at)
      == (old self).offset(other, at) + if other == side and at >= time { change - was } else { 0 }
  }

  claim if change == 0 and (old @steps).has((side, time)) { @steps.size < (old @steps).size }
  claim visits() <= budget.replacement * bit_length((old self).size())
  claim @size() <= (old self).size() + 1

  if @steps.swap_remove((side, time)) is some(before) {
    step = Item<K> { source: :step(side), time, change: before }
    proof tree.moves_by_its_step(@by_time, side, step)
    @by_time.remove(step)
  } else {
    proof tree.is_flat_without_a_step(@by_time, side, time)
  }

  if change != 0 {
    @steps[(side, time)] = change
    @by_time.insert(Item { source: :step(side), time, change })
  }

  proof tree.balance_keeps_it_shallow(@by_time)
}

// Takes out the entries at or before a time, and returns them in order. Each limit gets the
// given offset until then, and stays as it was afterward.
pub fn Ledger.close_up_to(
  edit self,
  last: Int,
  floor_offset: Amount,
  ceiling_offset: Amount,
) -> List<Entry<K>> {
  proved require every time: Int {
    is_in_one_step(@offset(:floor, time), floor_offset)
      and is_in_one_step(@offset(:ceiling, time), ceiling_offset)
  }

  claim @gave_up_entries(old self, last, result)
  claim every side: Side, time: Int {
    @offset(side, time)
      == if time > last {
        (old self).offset(side, time)
      } else if side is :floor {
        floor_offset
      } else {
        ceiling_offset
      }
  }

  spec most = (old self).size() + budget.steps_per_closing
  claim visits() <= budget.removal * (budget.ledger_closing + most - @size()) * bit_length(most)

  proof tree.bit_length_grows(@size(), most)
  closed = @take_entries(last)
  spec entries_cost = budget.listing + (old self).size() - @size()

  // The work is added up a part at a time, counted in removals.
  prove visits() <= budget.removal * entries_cost * bit_length(most)

  spec floor_most = @size() + budget.steps_per_setting
  proof tree.bit_length_grows(floor_most, most)
  @set_offset(Setting { side: :floor, first: Int.min_value(), last, offset: floor_offset })
  spec floor_cost = budget.setting + floor_most - @size()
  prove visits() <= budget.removal * (entries_cost + floor_cost) * bit_length(most)

  proof tree.bit_length_grows(@size() + budget.steps_per_setting, most)
  @set_offset(Setting { side: :ceiling, first: Int.min_value(), last, offset: ceiling_offset })
  closed
}

fn Ledger.take_entries(edit self, last: Int) -> List<Entry<K>> {
  claim @gave_up_entries(old self, last, result), @keeps_offsets(old self)
  claim @size() == (old self).size() - result.size
  claim visits()
    <= (budget.listing_ends + (budget.walk + budget.replacement) * result.size)
      * bit_length((old self).size())

  taken = @by_time.between(Int.min_value(), last)
  prove every key, dated in @by_key { taken.has(dated.with_key(key)) == (dated.time <= last) }
  for index, entry in taken {
    invariant @keeps_offsets(old self)
    invariant every at, listed in taken { @by_key.has(listed.key) == (at >= index) }
    invariant @size() == (old self).size() - index
    invariant visits()
      <= (budget.listing_ends + budget.walk * taken.size + budget.replacement * index)
        * bit_length((old self).size())
    invariant every key, dated in @by_key { (old @by_key).get(key) == dated }
    invariant every key, dated in old @by_key { dated.time <= last or @by_key.has(key) }
    invariant every time: Int {
      if time >= last {
        @sum_at(time) - @sum_at(last) == (old self).sum_at(time) - (old self).sum_at(last)
      }
    }

    prove @by_key.get(entry.key) is some(dated) and dated.time <= last
    proof tree.bit_length_grows(@size(), (old self).size())
    @set(entry.key, none)
  }

  prove every _, dated in @by_key { dated.time > last }
  prove every time: Int {
    if time <= last { @sum_at(time) == 0 }
  }

  taken
}

pub fn Dated.with_key<K: Owned>(self, take key: K) -> Entry<K> {
  Entry { key, time: @time, change: @change }
}

fn Dated.item<K: Owned>(self, take key: K) -> Item<K> {
  Item { source: :entry(key), time: @time, change: @change }
}

// The claims above are written in terms of these definitions, which are never compiled.

// What an entry, if there is one, has added to the running total by a time.
pub spec fn change_by(entry: Dated?, time: Int) -> Int {
  if entry is some(dated) and dated.time <= time { dated.change } else { 0 }
}

pub spec fn Setting.covers(self, side: Side, time: Int) -> Bool {
  @side == side and @first <= time <= @last
}

// The last of the settings to cover a limit at a time.
pub spec fn latest(settings: [Setting], side: Side, time: Int) -> Setting? {
  claim if result is some(setting) { settings.has(setting) and setting.side == side }

  last = try settings.last()
  if last.covers(side, time) { last } else { latest(settings[..settings.size - 1], side, time) }
}

pub spec fn Ledger.moved_by_settings(self, settings: [Setting], side: Side, time: Int) -> Int {
  if latest(settings, side, time) is some(setting) {
    setting.offset - @offset(side, time)
  } else {
    0
  }
}

// The step from one offset to the other is an Amount.
spec fn is_in_one_step(from: Int, to: Int) -> Bool { -max_change <= to - from <= max_change }

// So is every step that the settings could leave.
pub spec fn Ledger.can_take(self, settings: [Setting]) -> Bool {
  every setting in settings {
    (every time: Int { is_in_one_step(@offset(setting.side, time), setting.offset) })
      and every other in settings {
        other.side != setting.side or is_in_one_step(other.offset, setting.offset)
      }
  }
}

pub spec fn Ledger.size(self) -> Int { @by_key.size + @steps.size }

// How far a limit is from its base at a time.
pub spec fn Ledger.offset(self, side: Side, time: Int) -> Int {
  @by_time.sum_at(:offset(side), time)
}

pub spec fn Ledger.keeps_offsets(self, before: Ledger<K>) -> Bool {
  every side: Side, time: Int { @offset(side, time) == before.offset(side, time) }
}

// The entries until a time have left the ledger, and are listed in order. The rest are as they
// were.
pub spec fn Ledger.gave_up_entries(self, before: Ledger<K>, last: Int, taken: [Entry<K>]) -> Bool {
  tree.is_in_order(taken)
    and (every entry: Entry<K> {
      taken.has(entry) == (before.by_time.has(tree.item_of(entry)) and entry.time <= last)
    })
    and (every key: K {
      @by_key.get(key)
        == if before.by_key.get(key) is some(dated) and dated.time > last { dated } else { none }
    })
    and every time: Int {
      @sum_at(time) == before.sum_at(max(time, last)) - before.sum_at(last)
    }
}

// The sum of the changes at or before a time.
pub spec fn Ledger.sum_at(self, time: Int) -> Int {
  @by_key.values().sum(dated => change_by(dated, time))
}

// How far the running total at a time would move if a key's entry were replaced.
pub spec fn Ledger.moved_by_entry(self, key: K, dated: Dated?, time: Int) -> Int {
  change_by(dated, time) - change_by(@by_key.get(key), time)
}

pub spec fn Ledger.moved_by_draft(self, draft: Draft<K>, time: Int) -> Int {
  draft.entry_list().sum(entry => @moved_by_entry(entry.key, entry.value, time))
}
