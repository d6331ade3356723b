// Lemmas about a tree's running totals, times and height.

part of tree

proof fn is_zero_before<K: Ordered + Copy + Owned>(tree: Tree<K>, track: Track, time: Int) {
  require every item: Item<K> {
    if tree.has(item) { time < item.time }
  }

  claim tree.sum_at(track, time) == 0

  if tree is :node(node) {
    is_zero_before(node.left, track, time)
    is_zero_before(node.right, track, time)
  }
}

proof fn is_total_after<K: Ordered + Copy + Owned>(tree: Tree<K>, track: Track, time: Int) {
  require tree.is_sound()
  require every item: Item<K> {
    if tree.has(item) { item.time <= time }
  }

  claim tree.sum_at(track, time) == tree.totals().get(track)

  if tree is :node(node) {
    is_total_after(node.left, track, time)
    is_total_after(node.right, track, time)
  }
}

proof fn lacks_other_tracks<K: Ordered + Copy + Owned>(tree: Tree<K>, track: Track) {
  require tree.is_sound()
  claim if not tree.tracks().level { tree.entry_count() == 0 }
  claim if not tree.tracks().has(track) {
    every time: Int { tree.sum_at(track, time) == 0 }
  }

  claim every item: Item<K> {
    if tree.has(item) { tree.tracks().has(item.track()) }
  }

  if tree is :node(node) {
    lacks_other_tracks(node.left, track)
    lacks_other_tracks(node.right, track)
  }
}

pub proof fn is_flat_without_a_step<K: Ordered + Copy + Owned>(
  tree: Tree<K>,
  side: Side,
  time: Int,
) {
  require every item: Item<K> {
    if tree.has(item) { item.source != :step(side) or item.time != time }
  }

  claim tree.sum_at(:offset(side), time) == tree.sum_before(:offset(side), time)

  if tree is :node(node) {
    is_flat_without_a_step(node.left, side, time)
    is_flat_without_a_step(node.right, side, time)
  }
}

pub proof fn moves_by_its_step<K: Ordered + Copy + Owned>(
  tree: Tree<K>,
  side: Side,
  step: Item<K>,
) {
  require tree.is_sound(), tree.has(step), step.source == :step(side)
  claim tree.sum_at(:offset(side), step.time)
    == tree.sum_before(:offset(side), step.time) + step.change

  if tree is :node(node) {
    if step.precedes(node.item) {
      moves_by_its_step(node.left, side, step)
    } else {
      is_flat_without_a_step(node.left, side, step.time)
    }

    if node.item.precedes(step) { moves_by_its_step(node.right, side, step) }
  }
}

// Only the left child matters before a node's item, and only the right one varies from there on.
proof fn splits_at_item<K: Ordered + Copy + Owned>(node: Node<K>) {
  require node.has_sound_parts()
  claim every track: Track, time: Int {
    if time < node.item.time { node.sum_at(track, time) == node.left.sum_at(track, time) }
  } by {
    is_zero_before(node.right, track, time)
  }

  claim every track: Track, time: Int {
    if time >= node.item.time {
      node.sum_at(track, time)
        == node.left.totals().get(track)
          + node.item.change_by(track, time)
          + node.right.sum_at(track, time)
    }
  } by {
    is_total_after(node.left, track, time)
  }
}

proof fn times_are_ends<K: Ordered + Copy + Owned>(node: Node<K>) {
  require node.is_sound()
  claim node.first_time <= node.item.time <= node.last_time
  claim every item: Item<K> {
    if node.has(item) { node.first_time <= item.time <= node.last_time }
  }

  if node.left is :node(child) { times_are_ends(child) }
  if node.right is :node(child) { times_are_ends(child) }
}

proof fn is_flat_outside<K: Ordered + Copy + Owned>(node: Node<K>) {
  require node.is_sound()
  claim node.first_time <= node.last_time
  claim every track: Track, time: Int {
    if time < node.first_time { node.sum_at(track, time) == 0 }
  } by {
    is_zero_before(Tree<K>.node(node), track, time)
  }

  claim every track: Track, time: Int {
    if time >= node.last_time { node.sum_at(track, time) == node.totals.get(track) }
  } by {
    is_total_after(Tree<K>.node(node), track, time)
  }

  times_are_ends(node)
}

proof fn ends_are_times<K: Ordered + Copy + Owned>(node: Node<K>) {
  require node.is_sound()
  claim any item: Item<K> { node.has(item) and item.time == node.first_time }
  claim any item: Item<K> { node.has(item) and item.time == node.last_time }

  if node.left is :node(child) { ends_are_times(child) }
  if node.right is :node(child) { ends_are_times(child) }
}

proof fn children_meet_at_item<K: Ordered + Copy + Owned>(node: Node<K>) {
  require node.has_sound_parts()
  claim if node.left is :node(child) { child.first_time <= child.last_time <= node.item.time }
  claim if node.right is :node(child) { node.item.time <= child.first_time <= child.last_time }

  if node.left is :node(child) {
    ends_are_times(child)
    times_are_ends(child)
  }

  if node.right is :node(child) { ends_are_times(child) }
}

pub proof fn bit_length_grows(small: Int, large: Int) {
  require small <= large
  claim bit_length(small) <= bit_length(large)

  if small > 0 { bit_length_grows(small / 2, large / 2) }
}

// The smaller child has at most half the items, and is at most two levels lower.
pub proof fn balance_keeps_it_shallow<K: Ordered + Copy + Owned>(tree: Tree<K>) {
  require tree.is_balanced()
  claim tree.is_shallow()

  if tree is :node(node) {
    balance_keeps_it_shallow(node.left)
    balance_keeps_it_shallow(node.right)
    bit_length_grows(min(node.left.size(), node.right.size()), tree.size() / 2)
  }
}
