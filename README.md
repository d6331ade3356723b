# levels
An ordered map of dated gains and losses, whose running level stays between a floor and a ceiling, which can change over time. Use it to plan stock, a tank or a battery: it tells you whether taking something out on Tuesday causes a shortage next month, how much you could take, and when the rest would fit.

Add it to your program with `stet add PATH/TO/THIS/FOLDER planning/levels`, and then:

```stet
import planning/levels { Limits, Plan }

fn main() {
  var tank = Plan<Text>.new(Limits { floor: 100, ceiling: 1000 }, opening: 600)
  tank.add("orchard", 12, -350)  // A key, a time and a change.
  tank.add("tanker", 20, 700)

  // This prints "the level would be -50 at time 12, below the floor".
  tank.add("pond", 2, -300) catch refusal { Console.print("{refusal}") }

  Console.print("{tank.largest_withdrawal(2)}")  // 150
  if tank.earliest_fit(-300, 2) is some(day) { tank.add("pond", day, -300) }  // Day 20

  // The tanker can't be late by itself, but it can if the pond waits for it.
  tank.apply([:reschedule("tanker", 25), :reschedule("pond", 25)])
  Console.print("{tank.level_at(25)}")  // 650

  // Keep a larger reserve through the dry season, from day 30 to day 90.
  tank.set_floor(30, 90, 500)
  Console.print("{tank.largest_withdrawal(25)}")  // 150
  Console.print("{tank.largest_withdrawal(91)}")  // 550

  // Close the past. Its entries are handed back, and its level is carried forward.
  archive = tank.close_up_to(24)
  Console.print("{archive.size} archived, opening at {tank.opening}")  // 1 archived, opening at 250
}
```
demo/main.stet is a longer example, which `stet run demo/main.stet` runs.

## Calls
A time is an Int in any unit, such as a day's number or a Moment's `ms()`. The level at a time is the opening level plus every change at or before it, so changes at the same time count together. A key is any type that can be ordered and be a Map's key. A change is an `Amount`, an i128 from -2^64 to 2^64, so that it can span any two limits. You can pass an Int for one. To convert back, use `Int.of(amount)`, which is none if it doesn't fit, where `Int(amount)` would panic. A largest withdrawal or deposit may not fit if the limits are more than `Int.max_value()` apart, as with a floor below 0 and that as the ceiling.

| Call | What it does |
|-|-|
| `Plan<K>.new(limits, opening)` | Makes an empty plan. The opening level is 0 unless you give it, and has to be within the limits. Those stay in `plan.limits`, never change, and apply wherever you set no others. |
| `add(key, time, change)`, `remove(key)`, `reschedule(key, time)` | Makes one edit, or refuses it. |
| `set_floor(first, last, floor)`, `set_ceiling(first, last, ceiling)` | Replaces that limit from the first time to the last, including both, or refuses to. It may tighten or loosen it. For ever is until `Int.max_value()`. |
| `apply(edits)` | Makes a whole batch of those five edits, or none of it. Only the plan that it leaves has to be within its limits. Where settings overlap, the later one wins. |
| `check(edits)` | Fails as `apply` would, and changes nothing. |
| `close_up_to(time)` | Takes out the entries at or before that time, and returns them by time and then by key. The level then becomes `plan.opening`, and the closed times go back to `plan.limits`, unless that level needs a looser one. It's never refused. |
| `save()`, `Plan<K>.load(saved)` | Returns the whole plan as one `Saved<K>` value, and makes the same plan from it again. |
| `largest_withdrawal(time)`, `largest_deposit(time)` | Returns the most that a new entry could take out, or put in, at that time. |
| `earliest_fit(change, from)` | Returns the first time, from `from` on, at which that change would be accepted, or none. A withdrawal is negative. |
| `level_at(time)`, `get(key)`, `size()` | Reads the plan. |
| `entries()`, `entries_between(from, to)` | Lists entries by time and then by key. The range includes both ends. |
| `limits_at(time)` | Returns the `Limits` in force at that time. Edits and searches go by these. |
| `limits_between(from, to)` | Lists the limits in order, as `Stretch { first, last, floor, ceiling }`. The stretches cover exactly that range, and neighbors differ in a limit. A backward range has none. |

A refused edit fails with a `Refusal`:
- `:below_floor(breach)` or `:above_ceiling(breach)` has the first `breach.time` at which a limit would break, which may have no entry, and the `breach.level` and `breach.limit` there. A level that's past both limits is refused for the floor. The time is `Int.min_value()` if the limit would be broken from the start, so use `Moment.checked_from_ms` to show it as a date.
- `:duplicate_key(key)`, `:unknown_key(key)` or `:backward_times(first, last)` is for the first such edit in a batch, and comes ahead of any breach.

An edit of an entry, a search or `limits_at` takes O(log n) time for n entries and stretches (amortized for an edit). A setting adds that much for each stretch that it covers, however many entries it covers, closing for each entry and stretch that goes, and a batch, a listing, `save` or `load` for each of its items. With a million entries in random order, and as many stretches, we measured a few microseconds a call.

## Closing
Closing keeps a plan small, and changes no level, limit or search at a later time. The keys that leave are free to use again.

If the level at the closing time is above the ceiling that the plan was made with, all the closed times get the ceiling that was in force at the closing time, and likewise for the floor. So a tank that was made with a ceiling of 1000, and holds 1350 under one of 1500, has an opening level of 1350 and a ceiling of 1500 at the closed times. That's a setting like any other, which a later setting or closing replaces.

**Closed times no longer show their history, and the plan doesn't remember how far it was closed.** They all have the level that was carried forward, and edits and searches go by that. Say that a tank held 250 at time 15 and 950 at time 20. After closing up to 20, the level at 15 reads 950, and a late -300 at 15 is accepted. If that matters, keep the closing time yourself and refuse edits up to it, and read the past from the entries that were handed back.

## Saving and loading
Save the whole plan each time, as one value:

```stet
import json
import planning/levels { Plan, Saved }

fn to_json(plan: Plan<Text>) -> Text { json.encode(plan.save()) }

fn from_json(text: Str) -> Plan<Text> { Plan<Text>.load(json.decode<Saved<Text>>(text)) }
```

You can read or build a `Saved { limits, opening, entries, stretches }`, and write it as JSON if its keys can be. Its `limits` are those that the plan was made with. A stretch is a `SavedStretch { first, last, floor, ceiling }`, whose `first` is none if it's from the first possible time, and whose `last` is none if it's for ever. In JSON a none is left out, and a change is written in quotes, and read with or without them.

**The JSON survives a browser, or any tool that keeps numbers as doubles, if every number that you gave is within ±10^15.** Settings from the first possible time, or for ever, are fine too. Any other number beyond that, such as a time in nanoseconds or a ceiling of `Int.max_value()`, may come back rounded, or fail to be read.

An altered value that repeats a key, has a backward stretch or breaks a limit fails with a `Refusal`, as a batch would. It fails with `BadOpening` if its `limits` have the floor above the ceiling.

A plan that was saved in four pieces still loads as it did, by `Plan<K>.new(limits, opening)` and one batch of its entries and stretches. But move to `save`: an opening level from before a closing silently gives wrong levels, and `new` refuses one that closing has taken outside the limits.

## Holding a plan in a server
**A copy of a plan takes O(n) time and memory,** for all of its entries and stretches. `shared_state` copies each row that it edits, so with a plan as a row, one addition took 25 ms at 365,000 entries, and 0.014 ms at 1,000. Keeping a copy for undo, or calling `save` after each edit, costs O(n) too.

So keep the plan behind a lock, and edit it in place, which takes a few microseconds at that size:

```stet
import planning/levels { Plan }

type Reservoir { plan: Plan<Text> }

fn Reservoir.draw(edit self, key: Text, day: Int, amount: u32) -> Bool {
  @plan.add(key, day, -Int(amount)) catch _ { return false }
  true
}

locked port Water = Reservoir { draw }
```

Serve inside `with Water = Reservoir { plan } { … }`, and have its methods return answers, and not the plan. A refused edit changes nothing, so you need no copy to go back to. A panic in a method that edits ends the server, so check your input before the call.

## What's proved
These hold for every plan, time and amount.

**Levels and edits**
- At every time, the level is the opening level plus the changes so far, and is within the limits in force.
- An edit or a batch is refused exactly when it misuses a key, has backward times or would leave the level outside its limits. A refused one changes nothing.
- A refusal names the first edit that misuses a key or has backward times. If there's none, it names the first time that a limit would break, with that limit and the level there.
- An accepted edit or batch does what you asked, and leaves every other entry as it was. You can always undo an addition or a move straight away.
- A setting changes just the limit and the times that it names, and no entry or level. In a batch, the later setting wins. No edit of an entry changes a limit.

**Searches and listings**
- The largest withdrawal or deposit is accepted, and one unit more is refused.
- Setting a floor never changes the largest deposit.
- Of the times that `earliest_fit` searches, the change is accepted at its answer and at every later one, and at no earlier one. If it answers none, the change is accepted at none of them.
- A listing of entries has exactly those in its range, once each and in order. `size()` is the number of entries.
- `limits_at` and `limits_between` give the limits in force. The stretches cover exactly the range, in order, and neighbors differ.

**Closing and saving**
- Any plan can be closed up to any time, and its level is then within its limits at every time.
- Closing hands back exactly the entries at or before its time, once each and in order, and leaves the others as they were.
- The level at that time becomes the opening level. All the closed times then have that level. They have each limit that the plan was made with, or if the level is past it, the one that was in force at the closing time.
- Every later time keeps its level, its limits, its largest withdrawal and deposit, and its earliest fit.
- Loading what `save` returned always succeeds, and gives the same `limits`, opening level and entries, and the same level and limits at every time. Writing it as JSON and reading it back is only tested.
- Any other value is refused exactly when it repeats a key, has a backward stretch, breaks a limit or has `limits` whose floor is above the ceiling. The refusal names such a key, stretch or limits, or the first time that breaks a limit. Otherwise the plan has just that value's entries, levels and limits.
- Loading four pieces that were read at one moment gives the same entries, levels and limits, if the opening level is within `plan.limits`.

**Crashes and work**
- No call of a plan panics, overflows or runs forever.
- The plan's tree stays balanced. It has n nodes, one for each entry and for each step up or down in a limit, and its height is at most about 2 log2(n).
- `level_at`, `limits_at`, `largest_withdrawal`, `largest_deposit` and `earliest_fit` visit O(log n) nodes. Making or checking a batch of m edits of entries visits O(m log(n + m)).
- Closing visits O(log n) nodes, and as many again for each node that goes. So does a listing, for each item that it lists. If the limits never change, `entries_between` visits just one more node for each entry.

## Where the proofs stop
- **Running time is only tested,** with Int keys. The proofs count the visits that the tree's code marks, and no other work, such as looking up keys, sorting a batch or making copies. They put no limit on a setting, on a batch that has one, or on `save` and `load`.
- They're checked with Text keys, and most with Int keys too. Your release proves some of them again for your type of key. That has worked for every type that we've tried, except `()`.
- They don't cover running out of memory or stack, though the recursion only goes as deep as the tree. So a program that says `must not panic` can't be released with this package. One that says `must only panic explicitly` can.
- An i128 that's too large to be an `Amount` panics where you pass it. That's checked at run time.
- The wording of messages is only tested.

## What's tested
- tests/model.tests compares plans with a plain list of entries and settings, before and after closing, saving and loading them. It uses small numbers, numbers at the ends of their ranges, and generated ones. It also loads values that no plan saved.
- tests/limits.tests has worked examples of limits that change, tests/closing.tests of closing, and tests/saving.tests of saving.
- tests/doubles.tests passes generated plans, with numbers within ±10^15, through JSON whose numbers are rounded to doubles.
- tests/sharing.tests has several callers draw at once on a plan that's behind a lock.
- test/growth.stet fails if a call is far slower on a large plan than on a small one. Its plans touch their limits, one has 100,000 stretches, and its listings are short. It also compares large batches with small ones, with their times in several orders, and with settings that overlap, and large closings and loads with small ones.
- test/scale.stet runs plans of 200,000 entries, one with as many stretches, and prints how long the calls take.
