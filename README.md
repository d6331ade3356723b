# levels
An ordered map of dated gains and losses, whose running level stays between a floor and a ceiling, which can change over time. Use it to plan stock, a tank or a battery: it tells you whether taking something out on Tuesday causes a shortage next month, how much you could take, and when the rest would fit.

Add it to your program with `stet add PATH/TO/THIS/FOLDER planning/levels`, and then:

```stet
import planning/levels { Limits, Plan }

fn main() {
  var tank = Plan<Text>.new(Limits { floor: 100, ceiling: 1000 }, opening: 600)
  tank.add("orchard", 12, -350)  // A key, a time and a change.
  tank.add("tanker", 20, 700)

  // This prints "the level would be -50 at time 12, below the floor".
  tank.add("pond", 2, -300) catch refusal { Console.print("{refusal}") }

  Console.print("{tank.largest_withdrawal(2)}")  // 150
  if tank.earliest_fit(-300, 2) is some(day) { tank.add("pond", day, -300) }  // Day 20

  // The tanker can't be late by itself, but it can if the pond waits for it.
  tank.apply([:reschedule("tanker", 25), :reschedule("pond", 25)])
  Console.print("{tank.level_at(25)}")  // 650

  // Keep a larger reserve through the dry season, from day 30 to day 90.
  tank.set_floor(30, 90, 500)
  Console.print("{tank.largest_withdrawal(25)}")  // 150
  Console.print("{tank.largest_withdrawal(91)}")  // 550

  // Close the past. Its entries are handed back, and its level is carried forward.
  archive = tank.close_up_to(24)
  Console.print("{archive.size} archived, opening at {tank.opening}")  // 1 archived, opening at 250
}
```
demo/main.stet is a longer example, which `stet run demo/main.stet` runs.

## Calls
A time is an Int in any unit, such as a day's number or a Moment's `ms()`. The level at a time is the opening level plus every change at or before it, so changes at the same time count together. A key is any type that can be ordered and be a Map's key. A change is an `Amount`, an i128 from -2^64 to 2^64, so that it can span any two limits. You can pass an Int for one. To convert back, use `Int.of(amount)`, which is none if it doesn't fit, where `Int(amount)` would panic. A largest withdrawal or deposit may not fit if the limits are more than `Int.max_value()` apart, as with a floor below 0 and that as the ceiling.

| Call | What it does |
|-|-|
| `Plan<K>.new(limits, opening)` | Makes an empty plan. The opening level is 0 unless you give it, and has to be within the limits. Those stay in `plan.limits`, and apply wherever you set no others. |
| `add(key, time, change)`, `remove(key)`, `reschedule(key, time)` | Makes one edit, or refuses it. |
| `set_floor(first, last, floor)`, `set_ceiling(first, last, ceiling)` | Replaces that limit from the first time to the last, including both, or refuses to. It may tighten or loosen it. For ever is until `Int.max_value()`. |
| `apply(edits)` | Makes a whole batch of those five edits, or none of it. Only the plan that it leaves has to be within its limits. Where settings overlap, the later one wins. |
| `check(edits)` | Fails as `apply` would, and changes nothing. |
| `close_up_to(time)` | Takes out the entries at or before that time, and returns them by time and then by key. The level then becomes `plan.opening`, and the closed times go back to `plan.limits`. It's refused if that level is outside those. |
| `largest_withdrawal(time)`, `largest_deposit(time)` | Returns the most that a new entry could take out, or put in, at that time. |
| `earliest_fit(change, from)` | Returns the first time, from `from` on, at which that change would be accepted, or none. A withdrawal is negative. |
| `level_at(time)`, `get(key)`, `size()` | Reads the plan. |
| `entries()`, `entries_between(from, to)` | Lists entries by time and then by key. The range includes both ends. |
| `limits_at(time)` | Returns the `Limits` in force at that time. Edits and searches go by these. |
| `limits_between(from, to)` | Lists the limits in order, as `Stretch { first, last, floor, ceiling }`. The stretches cover exactly that range, and neighbors differ in a limit. A backward range has none. |

A refused edit fails with a `Refusal`:
- `:below_floor(breach)` or `:above_ceiling(breach)` has the first `breach.time` at which a limit would break, which may have no entry, and the `breach.level` and `breach.limit` there. A level that's past both limits is refused for the floor.
- `:duplicate_key(key)`, `:unknown_key(key)` or `:backward_times(first, last)` is for the first such edit in a batch, and comes ahead of any breach.

Closing keeps a plan small, and changes no level, limit or search at a later time. The keys that leave are free to use again. Closed times aren't locked, so you can edit them, and close the plan again up to any time.

**Closing can be refused if you've loosened a limit.** If a tank that was made with a ceiling of 1000 now holds 1350 under a higher one, the closed times would be over their ceiling, and the saved plan wouldn't load. So the call fails with `:above_ceiling` or `:below_floor`, whose breach is at `Int.min_value()`, and changes nothing. You can still close up to any time when the level is within `plan.limits`.

To save a plan, keep its `limits`, its `opening` (which closing changes), its `entries()` and the stretches from `limits_between(Int.min_value(), Int.max_value())`. To load it, put the entries and the stretches in one batch, since they might not be accepted one at a time:

```stet
import planning/levels { Edit, Entry, Limits, Plan, Stretch }

fn load(limits: Limits, opening: Int, entries: [Entry<Text>], stretches: [Stretch]) -> Plan<Text> {
  var edits = entries.map(entry => Edit<Text>.add(entry.key, entry.time, entry.change))
  for stretch in stretches {
    edits.push(:set_floor(stretch.first, stretch.last, stretch.floor))
    edits.push(:set_ceiling(stretch.first, stretch.last, stretch.ceiling))
  }

  var plan = Plan<Text>.new(limits, opening)
  plan.apply(edits)
  plan
}
```

An edit of an entry, a search or `limits_at` takes O(log n) time for n entries and stretches (amortized for an edit). A setting adds that much for each stretch that it covers, however many entries it covers, closing for each entry and stretch that goes, and a batch or a listing for each of its items. With a million entries in random order, and as many stretches, we measured a few microseconds a call.

## What's proved
These hold for every plan, time and amount. The package is generic, and the proofs are checked with Text keys, and most with Int keys too.
- The level is within the limits in force at every time, and is the opening level plus the changes so far.
- An edit or a batch is accepted exactly when it uses its keys properly, has no backward times and leaves the level within the limits that it leaves.
- A refusal names the first edit that misuses a key or has backward times, or else the first time that a limit would break, which limit (the floor, if both), its value and the level there. It changes neither entries nor limits.
- An accepted edit or batch leaves the entries that it asked for, and all the others as they were. An addition or a move can always be undone straight away.
- An accepted setting changes just the limit that it names, at just the times that it names, and no entry or level. In a batch, the later setting wins. No edit of an entry changes a limit.
- Closing is accepted exactly when the level at that time is within the limits that the plan was made with, so always if neither limit is looser then. A refusal names the limit and the level, and changes nothing.
- Closing hands back exactly the entries at or before its time, once each and in order, and leaves the others as they were. The opening level becomes the level at that time, and the closed times have that level and the limits that the plan was made with.
- After closing, every later time has the level and the limits that it had, and the same largest withdrawal, largest deposit and earliest fit.
- Setting a floor never changes the largest deposit.
- The largest withdrawal or deposit is accepted, and one unit more is refused.
- A change is accepted at its earliest fit and at every later time, and at none from `from` until then. If there's no earliest fit, it isn't accepted at any time from `from` on.
- A listing of entries has exactly those in its range, once each and in order.
- `limits_at` gives the limits in force. So does each stretch of `limits_between`, for all of its times. They cover exactly the range, in order, and neighbors differ.
- `size()` is the number of entries that `entries()` lists.
- Saving and loading a plan, as described above, always succeeds and gives the same entries, levels and limits.
- No call of a plan panics or runs forever, whatever the times, amounts and limits. So no total overflows.
- The tree stays balanced, and its height is at most about 2 log2(n).
- `level_at`, `limits_at`, `largest_withdrawal`, `largest_deposit` and `earliest_fit` visit O(log n) of the tree's n nodes. It has one for each entry, and one for each step up or down in a limit. A batch of m edits of entries, or a check of one, visits O(m log(n + m)). That holds however close the level is to its limits.
- Closing visits O(log n) nodes, and as many again for each node that goes.
- A listing visits O(log n) nodes, and as many again for each item that it lists. If the limits have no steps, `entries_between` visits only O(log n) besides those that it lists.

## Where the proofs stop
- They don't cover running out of memory or stack, though the recursion only goes as deep as the tree. So a program that says `must not panic` can't be released with this package. One that says `must only panic explicitly` can.
- An i128 that's too large to be an `Amount` panics where you pass it. That's checked at run time.
- They count visits to nodes, and not time. The rest of a call's work is only timed by tests, with Int keys: looking up keys in a hash map, comparing and copying them, and sorting a batch and adding it up.
- The speed of a setting, or of a batch that has one, is only timed by tests.
- Your release proves some of them again for your type of key. That has worked for every type that we've tried, except `()`.
- The wording of messages is only tested.

## What's tested
- tests/model.tests compares plans with a plain list of entries and settings, before and after closing, saving and loading them. It uses small numbers, numbers at the ends of their ranges, and generated ones.
- tests/limits.tests has worked examples of limits that change, and tests/closing.tests has those of closing.
- test/growth.stet fails if a call is far slower on a large plan than on a small one. Its plans touch their limits, one has 100,000 stretches, and its listings are short. It also compares large batches with small ones, with their times in several orders, and with settings that overlap, and large closings with small ones.
- test/scale.stet runs plans of 200,000 entries, one with as many stretches, and prints how long the calls take.
