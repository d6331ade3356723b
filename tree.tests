// With so few times, entries often share one.
type Day = Int where 0 <= it <= 7
type Small = Int where -9 <= it <= 9

type Changes = List<(Track, Day, Small)>

fn entry_item(key: Int, time: Int, change: Amount) -> Item<Int> {
  Item { source: :entry(key), time, change }
}

// Each entry's key is its position in the list. A limit only has one step at a time, so any more
// become entries.
fn numbered(changes: Changes) -> List<Item<Int>> {
  var items = List<Item<Int>>()
  for key, (track, time, change) in changes {
    if track is :offset(side)
        and not items.any(item => item.track() == track and item.time == time) {
      items.push(Item { source: :step(side), time, change })
    } else {
      items.push(entry_item(key, time, change))
    }
  }

  items
}

fn tree_of(items: [Item<Int>]) -> Tree<Int> {
  var tree: Tree<Int> = :empty
  for item in items { tree.insert(item) }
  tree
}

fn plain_total(items: [Item<Int>], track: Track, time: Int) -> i128 {
  items.filter(item => item.track() == track and item.time <= time).sum(item => item.change)
}

fn plain_reach(items: [Item<Int>], time: Int) -> Span {
  level = plain_total(items, :level, time)
  Span {
    low: level - plain_total(items, :offset(:floor), time),
    high: level - plain_total(items, :offset(:ceiling), time),
  }
}

fn plain_entries(items: [Item<Int>]) -> List<Entry<Int>> {
  entries = items.filter_map(item => {
    :entry(key) = item.source else return none
    Entry<Int> { key, time: item.time, change: item.change }
  })

  entries.sorted_by(entry => (entry.time, entry.key))
}

// Measures the tree without trusting its stored heights, and expects every node to be balanced.
fn balanced_height(tree: Tree<Int>) -> Int {
  :node(node) = tree else return 0
  left = balanced_height(node.left)
  right = balanced_height(node.right)
  expect (left - right).abs() <= 1
  max(left, right) + 1
}

fn expect_holds(tree: Tree<Int>, items: [Item<Int>]) {
  expect balanced_height(tree) == tree.height()
  in_order = plain_entries(items)
  for from in -1..=8 {
    for track in [Track.level, Track.offset(:floor), Track.offset(:ceiling)] {
      expect tree.total_at(track, from) == plain_total(items, track, from)
    }

    for side in Side.all {
      later = items.filter(item => item.source == :step(side) and item.time > from)
      expect tree.next_step(side, from) == later.min_by(item => item.time)
    }

    for to in -1..=8 {
      expect tree.between(from, to) == in_order.filter(entry => from <= entry.time <= to)
    }

    var span = plain_reach(items, from)
    for to in from..=8 {
      reach = plain_reach(items, to)
      span = Span { low: min(span.low, reach.low), high: max(span.high, reach.high) }
      expect tree.extremes(from, to) == span
    }
  }
}

test "a tree holds what was inserted, in order" (changes: Changes) {
  items = numbered(changes)
  expect_holds(tree_of(items), items)
}

test "entries that arrive in order, or in reverse, leave it balanced" {
  direction = each(1, -1)
  entries = List.filled_by(1000, key => entry_item(key, key * direction, 1))
  expect balanced_height(tree_of(entries)) == 10
}

test "entries can be removed in any order" (changes: Changes, picks: List<u8>) {
  var items = numbered(changes), tree = tree_of(items)
  for pick in picks {
    if items.is_empty() { break }
    tree.remove(items.remove(Int(pick) % items.size))
    expect_holds(tree, items)
  }
}

test "a large tree stays balanced as it empties" {
  stride = each(1, 137, 299)
  entries = List.filled_by(300, key => entry_item(key, key * 7 % 50, key))
  var tree = tree_of(entries)
  for step in 0..300 {
    tree.remove(entries[step * stride % 300])
    expect balanced_height(tree) == tree.height()
  }

  expect tree is :empty
}

test "changes at the same time count together, wherever the tree splits them" {
  most = Int.max_value()
  entries = List.filled_by(100, key => entry_item(key, 3, if key < 50 { most } else { -most }))
  expect tree_of(entries).extremes(Int.min_value(), Int.max_value()) == Span.only(0)
}

test "the searches find what a scan finds" (changes: Changes, low: Small, width: Day) {
  items = numbered(changes)
  tree = tree_of(items)
  allowed = Span { low, high: low + 3 * width }
  for from in -1..=8 {
    var outside = List<Int>()
    for to in from..=8 {
      reach = plain_reach(items, to)
      if reach.low < allowed.low or reach.high > allowed.high { outside.push(to) }
      expect tree.first_outside(from, to, allowed) == outside.first()
      expect tree.last_outside(from, to, allowed) == outside.last()
    }
  }
}
