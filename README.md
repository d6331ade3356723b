# levels
This package helps you plan stock, a tank or a battery. You give it dated gains and losses, and it keeps their running level between a floor and a ceiling, which can change over time. It tells you whether taking something out on Tuesday causes a shortage next month, how much you could take, and when the rest would fit.

Add it to your program with `stet add PATH/TO/THIS/FOLDER planning/levels`. This program then plans a water tank, and prints what its comments say:

```stet
import planning/levels { Limits, Plan }

fn main() {
  var tank = Plan<Text>.new(Limits { floor: 100, ceiling: 1000 }, opening: 600)
  tank.add("orchard", 12, -350)  // An entry has a key, a time and a change.
  tank.add("tanker", 20, 700)

  // This prints "the level would be -50 at time 12, below the floor".
  tank.add("pond", 2, -300) catch refusal { Console.print("{refusal}") }

  Console.print("{tank.largest_withdrawal(2)}")  // 150
  if tank.earliest_fit(-300, 2) is some(day) { tank.add("pond", day, -300) }

  // The pond is now on day 20. The tanker can only be late if the pond waits for it.
  tank.apply([:reschedule("tanker", 25), :reschedule("pond", 25)])
  Console.print("{tank.level_at(25)}")  // 650

  // Keep a larger reserve through the dry season, from day 30 to day 90.
  tank.set_floor(30, 90, 500)
  Console.print("{tank.largest_withdrawal(25)}")  // 150

  // Close the past. Its entries are handed back, and its level is carried forward.
  archive = tank.close_up_to(24)
  Console.print("{archive.size} archived, opening at {tank.opening}")  // 1 archived, opening at 250
}
```

For a longer example, run `stet run demo/main.stet`.

## Calls
A time is any Int, in a unit of your choice. The level at a time is the opening level plus every change at or before it, so changes at the same time count together. A change lasts, so it only fits if the level stays within its limits then and at every later time. A range of times includes both ends, and for ever is until `Int.max_value()`.

| Call | What it does |
|-|-|
| `Plan<K>.new(limits, opening)` | Makes an empty plan. The opening level is 0 unless you give it, and has to be within the limits. Those stay in `plan.limits`, never change, and apply wherever you set no others. |
| `add(key, time, change)`, `remove(key)`, `reschedule(key, time)` | Makes one edit, or refuses it. |
| `set_floor(first, last, floor)`, `set_ceiling(first, last, ceiling)` | Raises or lowers that limit for those times, or refuses to. |
| `apply(edits)` | Makes a whole batch of those edits, or none of it. Only the plan that it leaves has to be within its limits. Where settings overlap, the later one wins. |
| `check(edits)` | Fails as `apply` would, and changes nothing. |
| `largest_withdrawal(time)`, `largest_deposit(time)` | Returns the most that a new entry could take out, or put in, at that time. |
| `earliest_fit(change, from)` | Returns the first time, from `from` on, at which that change would be accepted, or none. A withdrawal is negative. |
| `level_at(time)`, `limits_at(time)`, `get(key)`, `size()` | Reads the plan. |
| `entries()`, `entries_between(from, to)` | Lists entries by time and then by key. |
| `limits_between(from, to)` | Lists the limits in force over exactly that range, with a new `Stretch { first, last, floor, ceiling }` wherever one changes. A backward range has none. |
| `close_up_to(time)` | Takes out the entries at or before that time, and returns them by time and then by key. |
| `save()`, `Plan<K>.load(saved)` | Returns the whole plan as one value, and makes the same plan from it again. |

A refused edit changes nothing, and fails with a `Refusal`:
- `:below_floor(breach)` or `:above_ceiling(breach)` gives the first `time` at which a limit would break, and the `level` and `limit` there. A level that's past both limits is refused for the floor. The time may have no entry, and may be `Int.min_value()`, so use `Moment.checked_from_ms` to show it as a date.
- `:duplicate_key(key)`, `:unknown_key(key)` or `:backward_times(first, last)` is for the first such edit in a batch, and comes ahead of any breach.

## Closing the past
Closing keeps a plan small, and frees the keys that leave. The level at the closing time becomes `plan.opening`, and the closed times go back to `plan.limits`. If that level is past one of those limits, they get the one that was in force at the closing time instead, until a later setting or closing replaces it.

**Closed times no longer show their history, and the plan doesn't remember how far it was closed.** If a tank held 250 at time 15 and 950 at time 20, then after closing up to 20 the level at 15 reads 950, and a late -300 at 15 is accepted. If that matters, keep the closing time yourself, and refuse edits up to it.

## Saving and loading
Save the whole plan each time. You can write it as JSON if its keys can be:

```stet
import json
import planning/levels { Plan, Saved }

fn to_json(plan: Plan<Text>) -> Text { json.encode(plan.save()) }

fn from_json(text: Str) -> Plan<Text> { Plan<Text>.load(json.decode<Saved<Text>>(text)) }
```

You can also read or build a `Saved { limits, opening, entries, stretches }`. Its `limits` are `plan.limits`. Each `SavedStretch` has no `first` if it's from the first possible time, and no `last` if it's for ever. In JSON a change is written in quotes, and read with or without them. An altered value is refused as a batch would be, or fails with `BadOpening` if its `limits` have the floor above the ceiling.

**The JSON survives a browser, or another tool that keeps numbers as doubles, within two limits:**
- Every number that you gave has to be within ±10^15, apart from the times of settings that are from the first possible time or for ever. A larger one, such as a time in nanoseconds or a ceiling of `Int.max_value()`, may come back rounded, or fail to be read.
- The tool has to write numbers back as plain digits. One with an exponent, as in `1e3` or `1.0E7`, fails to be read.

If you saved a plan in four pieces, it still loads by `Plan<K>.new(limits, opening)` and one batch of its entries and stretches. But move to `save`: an opening level from before a closing silently gives wrong levels, and `new` refuses one that closing has taken outside the limits.

## Speed and servers
An edit of an entry or a search takes O(log n) time for n entries and stretches (amortized for an edit), which is a few microseconds with a million of each. A batch, a listing, closing, saving and loading take that for each of their items, and a setting for each stretch that it covers, however many entries it covers.

**A copy of a plan takes O(n) time and memory,** and so does `save`. `shared_state` copies each row that it edits, so with a plan of 365,000 entries as a row, one addition took 25 ms. Keep the plan behind a lock instead, and edit it in place:

```stet
import planning/levels { Plan }

type Reservoir { plan: Plan<Text> }

fn Reservoir.draw(edit self, key: Text, day: Int, amount: u32) -> Bool {
  @plan.add(key, day, -Int(amount)) catch _ { return false }
  true
}

locked port Water = Reservoir { draw }
```

Serve inside `with Water = Reservoir { plan } { … }`, and have its methods return answers, not the plan. A panic in a method that edits ends the server, so check your input before the call.

## Limits on keys and amounts
- A key can be any type that can be ordered and be a Map's key, except `()`.
- A change is an `Amount`, an i128 from -2^64 to 2^64, and you can pass an Int for one. A larger i128 panics where you pass it.
- A largest withdrawal or deposit may not fit in an Int if the limits are more than `Int.max_value()` apart. Convert it with `Int.of(amount)`, which returns none where `Int(amount)` would panic.

## What's proved
These hold for every plan, time and amount:
- The level is always the opening level plus the changes so far, and is within the limits in force.
- An edit or a batch is refused exactly when it misuses a key, has backward times or would break a limit. The refusal is the one described above, and nothing changes. An accepted one does what you asked, and changes no other entry or limit. An addition or a move can always be undone straight away.
- The largest withdrawal or deposit is accepted, and one unit more is refused. Setting a floor never changes the largest deposit. A change is accepted at its earliest fit and later, and at no other time that was searched.
- Reads and listings give exactly the entries, levels and limits that the plan has, in order.
- Any plan can be closed up to any time, as described above. Each entry is handed back once or left as it was, and later times keep their levels, limits and answers to searches.
- Loading what `save` returned gives the same plan. So do four pieces that were read at one moment, if `new` takes the opening level. An altered value is refused exactly when it repeats a key, has a backward stretch or backward `limits`, or breaks a limit.
- No call panics, overflows or runs forever.
- The plan's tree stays balanced. Searches, `level_at` and `limits_at` visit O(log n) of its nodes. Edits of entries, listings of a range and closing visit that many, and as many again for each item that they handle.

The proofs are checked with Text keys, and most with Int keys too. Your release proves some again for your type of key. They don't cover running out of memory or stack, so a program that says `must not panic` can't be released with this package, though one that says `must only panic explicitly` can.

## What's only tested
- Running time is tested with Int keys, on plans of up to 200,000 entries. The proofs count only the visits that the tree's code marks, and put no limit on a setting, a batch that has one, `save` or `load`.
- Writing JSON and reading it back is tested, including through doubles.
- Several callers drawing on one locked plan are tested, and so is the wording of messages.

The tests also compare every call with a plain list of entries and settings, on generated inputs.
