// The terms that the claims in tree.stet are written in. None of this is compiled.

part of tree

// What an entry has added to the running total by a time.
pub spec fn Entry.change_by(self, time: Int) -> Int {
  if @time <= time { @change } else { 0 }
}

pub spec fn item_of<K: Ordered + Copy + Owned>(entry: Entry<K>) -> Item<K> {
  Item { source: :entry(entry.key), time: entry.time, change: entry.change }
}

// What an item has added to a track's running total by a time.
pub spec fn Item.change_by(self, track: Track, time: Int) -> Int {
  if @time <= time and @track() == track { @change } else { 0 }
}

pub spec fn Item.entry_count(self) -> Int {
  if @source is :entry(_) { 1 } else { 0 }
}

// The entries are in order of time and then of key, and none is repeated.
pub spec fn is_in_order<K: Ordered + Copy + Owned>(entries: [Entry<K>]) -> Bool {
  every j in 0..entries.size {
    every i in 0..j {
      (entries[i].time, entries[i].key) < (entries[j].time, entries[j].key)
    }
  }
}

spec fn is_all_time(from: Int, to: Int) -> Bool {
  from == Int.min_value() and to == Int.max_value()
}

pub spec fn Tree.has(self, item: Item<K>) -> Bool { self is :node(node) and node.has(item) }

spec fn Node.has(self, item: Item<K>) -> Bool {
  @left.has(item) or @item == item or @right.has(item)
}

pub spec fn Tree.size(self) -> Int {
  claim result >= 0

  if self is :node(node) { node.size() } else { 0 }
}

spec fn Node.size(self) -> Int {
  claim result >= 1

  @left.size() + 1 + @right.size()
}

pub spec fn Tree.entry_count(self) -> Int {
  claim 0 <= result <= @size()

  if self is :node(node) { node.entry_count() } else { 0 }
}

spec fn Node.entry_count(self) -> Int {
  claim 0 <= result <= @size()

  @left.entry_count() + @item.entry_count() + @right.entry_count()
}

// A track's running total at a time, worked out from the items alone.
pub spec fn Tree.sum_at(self, track: Track, time: Int) -> Int {
  claim -@size() * max_change <= result <= @size() * max_change

  if self is :node(node) { node.sum_at(track, time) } else { 0 }
}

spec fn Node.sum_at(self, track: Track, time: Int) -> Int {
  claim -@size() * max_change <= result <= @size() * max_change

  @left.sum_at(track, time) + @item.change_by(track, time) + @right.sum_at(track, time)
}

pub spec fn Tree.sum_before(self, track: Track, time: Int) -> Int {
  if time == Int.min_value() { 0 } else { @sum_at(track, time - 1) }
}

// One end of the reach, which is how far the level has moved against that limit by a time.
pub spec fn Tree.reach_at(self, side: Side, time: Int) -> Int {
  @sum_at(:level, time) - @sum_at(:offset(side), time)
}

spec fn Node.reach_at(self, side: Side, time: Int) -> Int {
  @sum_at(:level, time) - @sum_at(:offset(side), time)
}

// The reach is in the span from one time to another.
pub spec fn Tree.stays_in(self, span: Span, from: Int, to: Int) -> Bool {
  every time in from..=to {
    span.low <= @reach_at(:floor, time) and @reach_at(:ceiling, time) <= span.high
  }
}

// The reach is in the span from one time to another, and touches each of its ends.
pub spec fn Tree.has_extremes(self, from: Int, to: Int, span: Span) -> Bool {
  (every time in from..=to {
    span.low <= @reach_at(:floor, time) and @reach_at(:ceiling, time) <= span.high
  })
    and (any time in from..=to { @reach_at(:floor, time) == span.low })
    and (any time in from..=to { @reach_at(:ceiling, time) == span.high })
}

spec fn Node.has_extremes(self, from: Int, to: Int, span: Span) -> Bool {
  (every time in from..=to {
    span.low <= @reach_at(:floor, time) and @reach_at(:ceiling, time) <= span.high
  })
    and (any time in from..=to { @reach_at(:floor, time) == span.low })
    and (any time in from..=to { @reach_at(:ceiling, time) == span.high })
}

// The items are in order, and what each node keeps about its subtree is right.
pub spec fn Tree.is_sound(self) -> Bool {
  if self is :node(node) { node.is_sound() } else { true }
}

spec fn Node.is_sound(self) -> Bool {
  @has_sound_parts()
    and @has_right_total(:level)
    and @has_right_total(:offset(:floor))
    and @has_right_total(:offset(:ceiling))
    and @tracks == @left.tracks().joined(TrackSet.only(@item.track())).joined(@right.tracks())
    and @has_right_height()
    and 1 <= @height <= @size()
    and @first_time == (if @left is :node(child) { child.first_time } else { @item.time })
    and @last_time == (if @right is :node(child) { child.last_time } else { @item.time })
    and if @inner is some(span) {
      @has_extremes(@first_time, @last_time - 1, span)
    } else {
      @first_time >= @last_time
    }
}

spec fn Node.has_right_total(self, track: Track) -> Bool {
  own = @item.change_by(track, @item.time)
  @totals.get(track) == @left.totals().get(track) + own + @right.totals().get(track)
    and -@size() * max_change <= @totals.get(track) <= @size() * max_change
}

// The node would be sound if it were refreshed.
spec fn Node.has_sound_parts(self) -> Bool {
  @left.is_sound()
    and @right.is_sound()
    and @size() <= max_size
    and (every other: Item<K> {
      if @left.has(other) { other.precedes(@item) }
    })
    and (every other: Item<K> {
      if @right.has(other) { @item.precedes(other) }
    })
}

spec fn Node.holds_same_as(self, other: Node<K>) -> Bool {
  @size() == other.size()
    and @entry_count() == other.entry_count()
    and (every item: Item<K> { @has(item) == other.has(item) })
    and (every track: Track, time: Int { @sum_at(track, time) == other.sum_at(track, time) })
}

// No node's children differ in height by more than one, which keeps every path short.
pub spec fn Tree.is_balanced(self) -> Bool {
  if self is :node(node) { node.is_balanced() } else { true }
}

spec fn Node.is_balanced(self) -> Bool {
  @left.is_balanced()
    and @right.is_balanced()
    and @has_right_height()
    and @height >= 1
    and -1 <= @left.height() - @right.height() <= 1
}

spec fn Node.has_right_height(self) -> Bool { @height == max(@left.height(), @right.height()) + 1 }

// How many levels a question about a stretch of time may have to walk down. That's the height for
// each end of the stretch that cuts into `inner`, so it's 0 if the stretch covers all of it.
pub spec fn Tree.edge_walk(self, from: Int, to: Int) -> Int {
  :node(node) = self else return 0
  (if from > node.first_time { node.height } else { 0 })
    + (if to < node.last_time - 1 { node.height } else { 0 })
}

// The same for the children, each with its own part of the stretch.
spec fn Node.edge_walk_below(self, from: Int, to: Int) -> Int {
  time = @item.time
  (if from < time { @left.edge_walk(from, min(to, time - 1)) } else { 0 })
    + (if time <= to { @right.edge_walk(max(from, time), to) } else { 0 })
}

// No path is longer than twice the logarithm of the size.
pub spec fn Tree.is_shallow(self) -> Bool { @height() <= budget.walk * bit_length(@size()) }

// The number of binary digits in a number, which is about its logarithm.
pub spec fn bit_length(number: Int) -> Int {
  claim result >= 0

  if number <= 0 { 0 } else { 1 + bit_length(number / 2) }
}

// How many nodes a call has visited, which is the measure of its work. A visit runs no loop, and
// only compares or copies a few keys. The limits on it are in budget.stet.
//
// `stet prove -v` calls the claims of a Plan method "weak" once one of them uses this. But the
// stubs that it names, such as a `level_at` that returns 0, do fail the method's other claims.
pub spec fn visits() -> Int { visit.calls.size }
