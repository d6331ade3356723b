// A plan's entries, kept both by key and by time. It knows nothing of limits.

import ./tree { Amount, Entry, Tree }

// An entry without its key.
pub data Dated { time: Int, change: Amount }

pub type Ledger<K: Key + Ordered + Copy + Owned> {
  pub readonly by_key: Map<K, Dated>,
  pub readonly by_time: Tree<K>,
}

pub fn Ledger.new() -> Ledger<K> { Ledger { by_key: Map(), by_time: :empty } }

// Gives a key a new entry, or none, in place of any that it had.
pub fn Ledger.set(edit self, key: K, dated: Dated?) {
  if @by_key.swap_remove(key) is some(before) { @by_time.remove(before.with_key(key)) }
  if dated is some(after) {
    @by_key[key] = after
    @by_time.insert(after.with_key(key))
  }
}

pub fn Dated.with_key<K: Owned>(self, take key: K) -> Entry<K> {
  Entry { key, time: @time, change: @change }
}
