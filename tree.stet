// A balanced (AVL) tree of dated changes to the level and to its limits, in order of time. Each
// node keeps the extremes of its subtree's reach, which is how far the level has moved against each
// limit (see tracks.stet). So a question about any stretch of time only has to walk down the two
// edges of that stretch.
//
// The totals are i128s, since many changes that share a time can add up to far more than any level
// before the rest cancel them.

part tree_rules, proofs/tree

import ./budget
import ./span { Span }
import ./tracks { Side, Totals, Track, TrackSet }

// A change in the level. It's wider than an Int so that it can take a level from any Int to any
// other, and one unit past it.
pub type Amount = i128 where -max_change <= it <= max_change

pub const max_change: i128 = 1 << 64

// No two Maps hold more than this, so no total can come near the end of an i128's range.
const max_size = 1 << 57

// A gain, or if the change is negative a loss, that counts from its time on.
pub data Entry<K> { key: K, time: Int, change: Amount }

// What a node holds: an entry, or a step up or down in a limit.
pub data Item<K> { source: Source<K>, time: Int, change: Amount }
pub type Source<K> = entry(K) | step(Side)

pub type Tree<K: Ordered + Copy + Owned> = empty | node(Node<K>)

pub type Node<K: Ordered + Copy + Owned> {
  left: Tree<K>,
  item: Item<K>,
  right: Tree<K>,

  // The rest describe the whole subtree, as if it had no other items around it.
  height: Int,
  totals: Totals,
  first_time: Int,
  last_time: Int,

  // The tracks that its items are on, so that a question about one can pass over the others.
  tracks: TrackSet,

  // The lowest and highest reach from first_time to just before last_time, or none if
  // those are the same time. It leaves out last_time because items outside the subtree may share
  // it, and a total that counts only some of a time's changes is never a real level.
  inner: Span?,
}

fn Node.leaf(take item: Item<K>) -> Node<K> {
  claim result.is_sound()
  claim result.is_balanced()

  (track, time, change) = (item.track(), item.time, item.change)
  Node {
    left: :empty,
    item,
    right: :empty,
    height: 1,
    totals: Totals {}.moved(track, change),
    first_time: time,
    last_time: time,
    tracks: TrackSet.only(track),
    inner: none,
  }
}

// Does nothing. Each recursive function calls it at each node, so that claims can count those.
fn visit() {}

pub fn Item.track(self) -> Track {
  if @source is :step(side) { :offset(side) } else { :level }
}

// At one time, the floor's step comes first, then the ceiling's, and then the entries by key.
fn Item.precedes<K: Ordered>(self, other: Item<K>) -> Bool {
  if @time != other.time { return @time < other.time }
  match @source {
    :step(:floor) => other.source is not :step(:floor)
    :step(:ceiling) => other.source is :entry(_)
    :entry(key) => other.source is :entry(other_key) and key < other_key
  }
}

pub fn Tree.height(self) -> Int {
  if self is :node(node) { node.height } else { 0 }
}

fn Tree.totals(self) -> Totals {
  if self is :node(node) { node.totals } else { Totals {} }
}

fn Tree.tracks(self) -> TrackSet {
  if self is :node(node) { node.tracks } else { TrackSet {} }
}

// The sum of a track's changes at or before a time.
pub fn Tree.total_at(self, track: Track, time: Int) -> i128 {
  proved require @is_sound()
  claim result == @sum_at(track, time)
  claim visits() <= @height()

  :node(node) = self else return 0
  visit()
  proof lacks_other_tracks(self, track)
  if not node.tracks.has(track) { return 0 }

  proof splits_at_item(node)
  if time < node.item.time { return node.left.total_at(track, time) }
  own = if node.item.track() == track { node.item.change } else { 0 }
  node.left.totals().get(track) + own + node.right.total_at(track, time)
}

// A limit's first step after a time.
pub fn Tree.next_step(self, side: Side, after: Int) -> Item<K>? {
  proved require @is_sound()
  claim if result is some(step) {
    @has(step) and step.source == :step(side) and step.time > after
  }

  claim every time: Int {
    if time >= after and not (result is some(step) and step.time <= time) {
      @sum_at(:offset(side), time) == @sum_at(:offset(side), after)
    }
  }

  // A subtree that's wholly later is only entered if it has the answer.
  spec is_all_later = self is :node(top) and after < top.first_time
  claim if is_all_later and @tracks().has(:offset(side)) { result is not none }
  claim visits()
    <= (if is_all_later { 0 } else { @height() }) + if result is none { 0 } else { @height() }

  :node(node) = self else return none
  proof lacks_other_tracks(self, :offset(side))
  if not node.tracks.has(:offset(side)) { return none }

  visit()
  proof splits_at_item(node)
  proof children_meet_at_item(node)
  if after < node.item.time {
    if node.left.next_step(side, after) is some(step) { return step }
    if node.item.track() == :offset(side) { return node.item }
  }

  node.right.next_step(side, after)
}

// What comes before the right child, and so is added to each of its running totals.
fn Node.totals_through_item(self) -> Totals { @left.totals().moved(@item.track(), @item.change) }

// The lowest and highest reach from one time to another, including both.
pub fn Tree.extremes(self, from: Int, to: Int) -> Span {
  require from <= to
  proved require @is_sound()
  claim @has_extremes(from, to, result)
  claim visits() <= 1 + budget.path_per_level * @edge_walk(from, to)

  :node(node) = self else return Span.only(0)
  visit()
  proof children_meet_at_item(node)
  covers_inner = from <= node.first_time and (node.last_time <= to or node.last_time - 1 == to)
  if covers_inner { node.bounds(from, to) } else { node.extremes_of_children(from, to) }
}

fn Node.extremes_of_children(self, from: Int, to: Int) -> Span {
  require from <= to
  proved require @has_sound_parts()
  claim @has_extremes(from, to, result)
  claim visits() <= budget.refresh + budget.path_per_level * @edge_walk_below(from, to)

  proof splits_at_item(self)
  if to < @item.time { return @left.extremes(from, to) }
  later = @right.extremes(max(from, @item.time), to).plus(@totals_through_item().reach())
  if from < @item.time { @left.extremes(from, @item.time - 1).joined(later) } else { later }
}

// The first time, from one time to another, at which the reach is outside a span.
pub fn Tree.first_outside(self, from: Int, to: Int, allowed: Span) -> Int? {
  require from <= to
  proved require @is_sound(), allowed.is_within((1 << 126) - 2 * @size() * max_change)
  claim if result is some(found) {
    from <= found <= to
      and not @stays_in(allowed, found, found)
      and @stays_in(allowed, from, found - 1)
  } else {
    @stays_in(allowed, from, to)
  }

  claim visits()
    <= 1
      + budget.path_per_level * @edge_walk(from, to)
      + if result is none { 0 } else { budget.path_per_level * @height() }

  :node(node) = self else return if allowed.contains(Span.only(0)) { none } else { from }
  visit()
  if allowed.contains(node.bounds(from, to)) { return none }

  proof splits_at_item(node)
  proof children_meet_at_item(node)
  time = node.item.time
  if from < time and node.left.first_outside(from, min(to, time - 1), allowed) is some(found) {
    return found
  }

  if to < time { return none }
  node.right.first_outside(max(from, time), to, allowed.minus(node.totals_through_item().reach()))
}

// The last time, from one time to another, at which the reach is outside a span.
pub fn Tree.last_outside(self, from: Int, to: Int, allowed: Span) -> Int? {
  require from <= to
  proved require @is_sound(), allowed.is_within((1 << 126) - 2 * @size() * max_change)
  claim if result is some(found) {
    from <= found <= to
      and not @stays_in(allowed, found, found)
      and @stays_in(allowed, found + 1, to)
  } else {
    @stays_in(allowed, from, to)
  }

  claim visits()
    <= 1
      + budget.path_per_level * @edge_walk(from, to)
      + if result is none { 0 } else { budget.path_per_level * @height() }

  :node(node) = self else return if allowed.contains(Span.only(0)) { none } else { to }
  visit()
  if allowed.contains(node.bounds(from, to)) { return none }

  proof splits_at_item(node)
  proof children_meet_at_item(node)
  time = node.item.time
  allowed_later = allowed.minus(node.totals_through_item().reach())
  if time <= to and node.right.last_outside(max(from, time), to, allowed_later) is some(found) {
    return found
  }

  if time <= from { return none }
  node.left.last_outside(from, min(to, time - 1), allowed)
}

// A span that has the reach from one time to another, found without visiting a child.
// It's exact if those times cover all that `inner` does.
fn Node.bounds(self, from: Int, to: Int) -> Span {
  proved require @is_sound(), from <= to
  claim every time in from..=to {
    result.low <= @reach_at(:floor, time) and @reach_at(:ceiling, time) <= result.high
  }

  claim if from <= @first_time and @last_time - 1 <= to { @has_extremes(from, to, result) }

  proof is_flat_outside(self)

  var span = @inner else if from < @first_time { Span.only(0) } else { @totals.reach() }
  if from < @first_time { span = span.joined(Span.only(0)) }
  if to >= @last_time { span = span.joined(@totals.reach()) }
  span
}

// The entries from one time to another, including both, in order.
pub fn Tree.between(self, from: Int, to: Int) -> List<Entry<K>> {
  proved require @is_sound()
  claim every entry: Entry<K> {
    result.has(entry) == (@has(item_of(entry)) and from <= entry.time <= to)
  }

  claim is_in_order(result)
  claim if @entry_count() == @size() { visits() <= 2 * @height() + result.size }
  claim visits() <= (2 + result.size) * @height()
  claim if is_all_time(from, to) {
    result.size == @entry_count() and every time: Int {
      result.sum(entry => entry.change_by(time)) == @sum_at(:level, time)
    }
  }

  var found = List<Entry<K>>()
  @collect(from, to, edit found)
  found
}

fn Tree.collect(self, from: Int, to: Int, edit found: List<Entry<K>>) {
  proved require @is_sound(), is_in_order(found)
  proved require every entry: Entry<K> {
    if @has(item_of(entry)) {
      every earlier in found { item_of(earlier).precedes(item_of(entry)) }
    }
  }

  claim every entry: Entry<K> {
    found.has(entry)
      == ((old found).has(entry) or (@has(item_of(entry)) and from <= entry.time <= to))
  }

  claim is_in_order(found)

  // Where there are steps, each entry may be at the end of a path of them.
  claim if @entry_count() == @size() {
    visits() <= @edge_walk(from, to - 1) + found.size - (old found).size
  }

  claim visits() <= @edge_walk(from, to - 1) + (found.size - (old found).size) * @height()
  claim found.size
    >= (old found).size + if @tracks().level and @edge_walk(from, to - 1) == 0 { 1 } else { 0 }
  claim if is_all_time(from, to) {
    found.size == (old found).size + @entry_count() and every time: Int {
      found.sum(entry => entry.change_by(time))
        == (old found).sum(entry => entry.change_by(time)) + @sum_at(:level, time)
    }
  }

  :node(node) = self else return
  proof lacks_other_tracks(self, :level)
  if not node.tracks.level { return }

  visit()
  proof children_meet_at_item(node)
  if from <= node.item.time { node.left.collect(from, to, edit found) }
  if from <= node.item.time <= to and node.item.source is :entry(key) {
    found.push(Entry { key, time: node.item.time, change: node.item.change })
  }

  if node.item.time <= to { node.right.collect(from, to, edit found) }
}

// Adds an item. The tree mustn't have one with the same source and time.
pub fn Tree.insert(edit self, take item: Item<K>) {
  proved require @is_sound(), @size() < max_size
  proved require every held: Item<K> {
    if @has(held) { held.source != item.source or held.time != item.time }
  }

  claim if (old self).is_balanced() { @is_balanced() and 0 <= @height() - (old self).height() <= 1 }

  claim @is_sound(), @size() == (old self).size() + 1
  claim @entry_count() == (old self).entry_count() + (old item).entry_count()
  claim visits() <= budget.edit_per_level * (old self).height()
  claim every other: Item<K> { @has(other) == ((old self).has(other) or other == old item) }
  claim every track: Track, time: Int {
    @sum_at(track, time) == (old self).sum_at(track, time) + (old item).change_by(track, time)
  }

  :node(node) = edit self else {
    self = :node(Node.leaf(item))
    return
  }

  visit()
  if item.precedes(node.item) { node.left.insert(item) } else { node.right.insert(item) }
  node.rebalance()
}

// Removes an item, which has to be in the tree.
pub fn Tree.remove(edit self, item: Item<K>) {
  proved require @is_sound(), @has(item)
  claim @is_sound(), @size() == (old self).size() - 1
  claim @entry_count() == (old self).entry_count() - item.entry_count()
  claim visits() <= budget.edit_per_level * (old self).height()
  claim every other: Item<K> { @has(other) == ((old self).has(other) and other != item) }
  claim every track: Track, time: Int {
    @sum_at(track, time) == (old self).sum_at(track, time) - item.change_by(track, time)
  }

  claim if (old self).is_balanced() { @is_balanced() and 0 <= (old self).height() - @height() <= 1 }

  :node(node) = edit self else panic("the item is in the tree")
  visit()
  if item.precedes(node.item) {
    node.left.remove(item)
  } else if node.item.precedes(item) {
    node.right.remove(item)
  } else if node.right is :empty {
    self = replace(edit node.left, :empty)
    return
  } else {
    node.item = node.right.pop_first()
  }

  node.rebalance()
}

fn Tree.pop_first(edit self) -> Item<K> {
  proved require @is_sound(), self is :node(_)
  claim @is_sound(), @size() == (old self).size() - 1
  claim @entry_count() == (old self).entry_count() - result.entry_count()
  claim visits() <= budget.edit_per_level * (old self).height()
  claim every other: Item<K> { (old self).has(other) == (@has(other) or other == result) }
  claim every other: Item<K> {
    if @has(other) { result.precedes(other) }
  }

  claim if (old self).is_balanced() { @is_balanced() and 0 <= (old self).height() - @height() <= 1 }

  claim every track: Track, time: Int {
    @sum_at(track, time) == (old self).sum_at(track, time) - result.change_by(track, time)
  }

  :node(node) = edit self else panic("the tree has an item")
  visit()
  if node.left is :node(_) {
    first = node.left.pop_first()
    node.rebalance()
    return first
  }

  rest = replace(edit node.right, :empty)
  :node(first) = take replace(edit self, rest) else panic("the tree has an item")
  first.item
}

// Mends a node after one of its children has changed, and grown or shrunk by at most one level.
fn Node.rebalance(edit self) {
  proved require @has_sound_parts()
  claim @is_sound(), @holds_same_as(old self)
  claim visits() <= budget.rebalance
  spec taller = max((old @left).height(), (old @right).height())
  spec gap = taller - min((old @left).height(), (old @right).height())
  claim if (old @left).is_balanced() and (old @right).is_balanced() and gap <= 2 {
    @is_balanced() and (@height == taller + 1 or (gap == 2 and @height == taller))
  }

  if @left.height() > @right.height() + 1 {
    if edit @left is :node(child) and child.right.height() > child.left.height() {
      child.rotate_left()
    }

    @rotate_right()
  } else if @right.height() > @left.height() + 1 {
    if edit @right is :node(child) and child.left.height() > child.right.height() {
      child.rotate_right()
    }

    @rotate_left()
  } else {
    @refresh()
  }
}

// Raises the right child into this node's place.
fn Node.rotate_left(edit self) {
  proved require @has_sound_parts()
  claim @is_sound(), @holds_same_as(old self)
  claim visits() <= budget.rotation
  claim old @right is :node(raised)
    and @left is :node(lowered)
    and identical(@right, raised.right)
    and identical(lowered.left, old @left)
    and identical(lowered.right, raised.left)
    and lowered.has_right_height()
    and @has_right_height()

  :node(child) = take replace(edit @right, :empty) else panic("the taller side has a node")
  var lowered = replace(edit self, child)
  lowered.right = replace(edit @left, :empty)
  lowered.refresh()
  @left = :node(lowered)
  @refresh()
}

// Raises the left child into this node's place.
fn Node.rotate_right(edit self) {
  proved require @has_sound_parts()
  claim @is_sound(), @holds_same_as(old self)
  claim visits() <= budget.rotation
  claim old @left is :node(raised)
    and @right is :node(lowered)
    and identical(@left, raised.left)
    and identical(lowered.right, old @right)
    and identical(lowered.left, raised.right)
    and lowered.has_right_height()
    and @has_right_height()

  :node(child) = take replace(edit @left, :empty) else panic("the taller side has a node")
  var lowered = replace(edit self, child)
  lowered.left = replace(edit @right, :empty)
  lowered.refresh()
  @right = :node(lowered)
  @refresh()
}

// Works out what the node keeps about its subtree, from what its children keep.
fn Node.refresh(edit self) {
  proved require @has_sound_parts()
  claim @is_sound(), @has_right_height()
  claim visits() <= budget.refresh
  claim identical(@left, old @left), identical(@item, old @item), identical(@right, old @right)

  proof children_meet_at_item(self)
  @height = max(@left.height(), @right.height()) + 1
  @totals = @totals_through_item().plus(@right.totals())
  @tracks = @left.tracks().joined(TrackSet.only(@item.track())).joined(@right.tracks())
  @first_time = if @left is :node(child) { child.first_time } else { @item.time }
  @last_time = if @right is :node(child) { child.last_time } else { @item.time }

  // These times cover each child's `inner`, so this goes no deeper than the children.
  @inner = if @first_time < @last_time {
    @extremes_of_children(@first_time, @last_time - 1)
  } else {
    none
  }
}
