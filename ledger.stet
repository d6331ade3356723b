// A plan's entries, kept both by key and by time. It knows nothing of limits.

import ./forecast { Shift, moved_by }
import ./tree { Amount, Entry, Item, Tree, bit_length, visits }

// An entry without its key.
pub data Dated { time: Int, change: Amount }

pub type Ledger<K: Key + Ordered + Copy + Owned> {
  pub readonly by_key: Map<K, Dated>,
  pub readonly by_time: Tree<K>,
}
  claim @by_time.is_sound(), @by_time.is_balanced(), @by_time.is_shallow()
  claim @by_time.size() == @by_key.size
  claim every entry: Entry<K> {
    @by_time.has(tree.item_of(entry))
      == (@by_key.get(entry.key) == Dated { time: entry.time, change: entry.change })
  }
  claim every time: Int { @by_time.sum_at(:level, time) == @sum_at(time) }

// Edits that haven't been made yet: the entry, or none, that each key they touch would be left
// with.
pub type Draft<K: Key> = Map<K, Dated?>

pub fn Ledger.new() -> Ledger<K> { Ledger { by_key: Map(), by_time: :empty } }

// The entry that a key would have if the draft were committed.
pub fn Ledger.get_after(self, draft: Draft<K>, key: K) -> Dated? {
  if draft.get(key) is some(drafted) { drafted } else { try @by_key.get(key) }
}

// How committing the draft would move the running totals.
pub fn Ledger.shifts(self, draft: Draft<K>) -> List<Shift> {
  claim every time: Int { moved_by(result, time) == @moved_by_draft(draft, time) }
  claim result.size <= 2 * draft.size

  var shifts = List<Shift>()
  for key, drafted in draft {
    // The prover finds this by itself for some types of key, but a user's release needs it for all.
    invariant every time: Int {
      moved_by(shifts, time)
          + _rest.entry_list().sum(entry => @moved_by_entry(entry.key, entry.value, time))
        == @moved_by_draft(draft, time)
    }

    invariant shifts.size <= 2 * (draft.size - _rest.size())

    if @by_key.get(key) is some(before) {
      shifts.push(Shift { time: before.time, amount: -before.change })
    }

    if drafted is some(after) {
      shifts.push(Shift { time: after.time, amount: after.change })
    }
  }

  shifts
}

pub fn Ledger.commit(edit self, draft: Draft<K>) {
  claim every key: K { @by_key.get(key) == (old self).get_after(draft, key) }
  claim every time: Int {
    @sum_at(time) == (old self).sum_at(time) + (old self).moved_by_draft(draft, time)
  }

  spec most = (old @by_key).size + draft.size
  claim visits() <= 36 * draft.size * bit_length(most)

  for key, drafted in draft {
    // Each key adds one entry at most, so the tree never outgrows `most`.
    invariant @by_key.size <= most - _rest.size()
    invariant visits() <= 36 * (draft.size - _rest.size()) * bit_length(most)

    proof tree.bit_length_grows(@by_key.size, most)
    @set(key, drafted)
  }
}

// Gives a key a new entry, or none, in place of any that it had.
fn Ledger.set(edit self, key: K, dated: Dated?) {
  claim every other: K {
    @by_key.get(other) == if other == key { dated } else { (old @by_key).get(other) }
  }

  claim every time: Int {
    @sum_at(time) == (old self).sum_at(time) + (old self).moved_by_entry(key, dated, time)
  }

  claim visits() <= 36 * bit_length((old @by_key).size), @by_key.size <= (old @by_key).size + 1

  if @by_key.swap_remove(key) is some(before) { @by_time.remove(before.item(key)) }
  if dated is some(after) {
    @by_key[key] = after
    @by_time.insert(after.item(key))
  }

  proof tree.balance_keeps_it_shallow(@by_time)
}

pub fn Dated.with_key<K: Owned>(self, take key: K) -> Entry<K> {
  Entry { key, time: @time, change: @change }
}

fn Dated.item<K: Owned>(self, take key: K) -> Item<K> {
  Item { source: :entry(key), time: @time, change: @change }
}

// The claims above are written in terms of these definitions, which are never compiled.

// What an entry, if there is one, has added to the running total by a time.
pub spec fn change_by(entry: Dated?, time: Int) -> Int {
  if entry is some(dated) and dated.time <= time { dated.change } else { 0 }
}

// The sum of the changes at or before a time.
pub spec fn Ledger.sum_at(self, time: Int) -> Int {
  @by_key.values().sum(dated => change_by(dated, time))
}

// How far the running total at a time would move if a key's entry were replaced.
pub spec fn Ledger.moved_by_entry(self, key: K, dated: Dated?, time: Int) -> Int {
  change_by(dated, time) - change_by(@by_key.get(key), time)
}

pub spec fn Ledger.moved_by_draft(self, draft: Draft<K>, time: Int) -> Int {
  draft.entry_list().sum(entry => @moved_by_entry(entry.key, entry.value, time))
}
