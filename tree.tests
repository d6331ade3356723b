// With so few times, entries often share one.
type Day = Int where 0 <= it <= 7
type Small = Int where -9 <= it <= 9

// Each entry's key is its position in the list.
fn numbered(changes: [(Day, Small)]) -> List<Entry<Int>> {
  List.filled_by(changes.size, key => Entry<Int> {
    key,
    time: changes[key].0,
    change: changes[key].1,
  })
}

fn tree_of(entries: [Entry<Int>]) -> Tree<Int> {
  var tree: Tree<Int> = :empty
  for entry in entries { tree.insert(entry) }
  tree
}

fn plain_total(entries: [Entry<Int>], time: Int) -> i128 {
  entries.filter(entry => entry.time <= time).sum(entry => entry.change)
}

// Measures the tree without trusting its stored heights, and expects every node to be balanced.
fn balanced_height(tree: Tree<Int>) -> Int {
  :node(node) = tree else return 0
  left = balanced_height(node.left)
  right = balanced_height(node.right)
  expect (left - right).abs() <= 1
  max(left, right) + 1
}

fn expect_holds(tree: Tree<Int>, entries: [Entry<Int>]) {
  expect balanced_height(tree) == tree.height()
  in_order = entries.sorted_by(entry => (entry.time, entry.key))
  for from in -1..=8 {
    expect tree.total_at(from) == plain_total(entries, from)
    for to in -1..=8 {
      expect tree.between(from, to) == in_order.filter(entry => from <= entry.time <= to)
    }

    var span = Span.only(plain_total(entries, from))
    for to in from..=8 {
      total = plain_total(entries, to)
      span = Span { low: min(span.low, total), high: max(span.high, total) }
      expect tree.extremes(from, to) == span
    }
  }
}

test "a tree holds what was inserted, in order" (changes: List<(Day, Small)>) {
  entries = numbered(changes)
  expect_holds(tree_of(entries), entries)
}

test "entries that arrive in order, or in reverse, leave it balanced" {
  direction = each(1, -1)
  entries = List.filled_by(1000, key => Entry<Int> { key, time: key * direction, change: 1 })
  expect balanced_height(tree_of(entries)) == 10
}

test "entries can be removed in any order" (changes: List<(Day, Small)>, picks: List<u8>) {
  var entries = numbered(changes), tree = tree_of(entries)
  for pick in picks {
    if entries.is_empty() { break }
    tree.remove(entries.remove(Int(pick) % entries.size))
    expect_holds(tree, entries)
  }
}

test "a large tree stays balanced as it empties" {
  stride = each(1, 137, 299)
  entries = List.filled_by(300, key => Entry<Int> { key, time: key * 7 % 50, change: key })
  var tree = tree_of(entries)
  for step in 0..300 {
    tree.remove(entries[step * stride % 300])
    expect balanced_height(tree) == tree.height()
  }

  expect tree is :empty
}

test "changes at the same time count together, wherever the tree splits them" {
  entries = List.filled_by(100, key => Entry<Int> {
    key,
    time: 3,
    change: if key < 50 { Int.max_value() } else { -Int.max_value() },
  })

  expect tree_of(entries).extremes(Int.min_value(), Int.max_value()) == Span.only(0)
}

test "the searches find what a scan finds" (changes: List<(Day, Small)>, low: Small, width: Day) {
  entries = numbered(changes)
  tree = tree_of(entries)
  allowed = Span { low, high: low + 3 * width }
  for from in -1..=8 {
    var outside = List<Int>()
    for to in from..=8 {
      if not (allowed.low <= plain_total(entries, to) <= allowed.high) { outside.push(to) }
      expect tree.first_outside(from, to, allowed) == outside.first()
      expect tree.last_outside(from, to, allowed) == outside.last()
    }
  }
}
