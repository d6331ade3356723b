// Runs every call on a large plan, checks the answers, and prints how long each call takes. A call
// that scanned the entries would keep this from finishing. An argument sets the number of entries,
// and of stretches.

import levels { Entry, Limits, Plan }
import random
import /tests/helpers/pieces { reloaded_in_pieces }
import ./timing { confirm, time_of }

const limits = Limits { floor: 0, ceiling: 1_000_000 }
const least = Int.min_value()
const most = Int.max_value()

// Takes a step for each number up to `count`, and prints the average time.
fn timed<E>(name: Str, count: Int, step: fn(Int) fails E) fails E {
  total = time_of(() => {
    for index in 0..count { step(index) }
  })

  Console.print("  {name}: {total.micros() * 1000 / count} ns each")
}

fn timed_once<T, E>(name: Str, work: fn() -> T fails E) -> T fails E {
  start = Clock.monotonic()
  answer = work()
  Console.print("  {name}: {Clock.monotonic() - start}")
  answer
}

fn time_withdrawals(plan: Plan<Int>, times: Int, edit rng: random.Rng) {
  timed("largest_withdrawal, then earliest_fit", plan.size(), _ => {
    time = rng.below(times)
    confirm(plan.earliest_fit(-plan.largest_withdrawal(time) - 1, time) != time, "one more fits")
  })
}

fn run(size: Int, times: Int) {
  Console.print("{size} entries over {times} times")
  var plan = Plan<Int>.new(limits, 500_000), rng = random.new(1)
  timed("add", size, key => plan.add(key, rng.below(times), rng.below(21) - 10))
  timed("reschedule", size, key => plan.reschedule(key, rng.below(times)))
  timed("level_at", size, _ => confirm(plan.level_at(rng.below(times)) > 0, "level"))
  time_withdrawals(plan, times, edit rng)
  timed("largest_deposit, then a refused add", size, _ => {
    time = rng.below(times)
    plan.add(-1, time, plan.largest_deposit(time) + 1) catch :above_ceiling(_) { return }
    panic("an overflow was accepted")
  })

  rebuilt = timed_once("saving and loading in pieces", () => reloaded_in_pieces(plan))
  confirm(rebuilt.size() == size and rebuilt.entries() == plan.entries(), "the rebuilt plan")

  timed("remove", size, key => plan.remove(key))
  confirm(plan.size() == 0 and plan.largest_withdrawal(0) == 500_000, "the emptied plan")
}

fn run_with_stretches(size: Int) {
  Console.print("{size} entries among {size} stretches")
  var rng = random.new(1)
  var plan = time_building(size, edit rng)
  timed("limits_at", size, _ => confirm(plan.limits_at(rng.below(size)).floor >= 1000, "floor"))
  time_withdrawals(plan, size, edit rng)

  var loaded = time_loading(plan)
  time_closing(edit loaded)
  time_clearing(edit plan)
}

// Each day has a stretch of its own, and the entries fall on random days.
fn time_building(days: Int, edit rng: random.Rng) -> Plan<Int> {
  var plan = Plan<Int>.new(limits, 500_000)
  timed("set_floor", days, day => plan.set_floor(day, day, 1000 + day % 7))
  timed("set_ceiling", days, day => plan.set_ceiling(day, day, 900_000 + day % 5))
  timed("add", days, key => plan.add(key, rng.below(days), rng.below(21) - 10))
  confirm(plan.limits_between(least, most).size == days + 2, "the number of stretches")
  plan
}

// Saves and loads the plan in both ways, and returns what `load` made.
fn time_loading(plan: Plan<Int>) -> Plan<Int> {
  stretches = plan.limits_between(least, most)
  pieced = timed_once("saving and loading in pieces", () => reloaded_in_pieces(plan))
  confirm(pieced.limits_between(least, most) == stretches, "the limits loaded in pieces")

  loaded = timed_once("save, then load", () => Plan<Int>.load(plan.save()))
  confirm(loaded.limits_between(least, most) == stretches, "the loaded limits")
  confirm(
    loaded.entries() == plan.entries() and loaded.opening == plan.opening,
    "the loaded entries",
  )
  loaded
}

// Closes one day at a time for the first half, and then the rest at once.
fn time_closing(edit plan: Plan<Int>) {
  (entries, final_level) = (plan.entries(), plan.level_at(most))
  var archive = List<Entry<Int>>()
  timed("close_up_to", entries.size / 2, day => archive.append(plan.close_up_to(day)))
  timed_once("closing the other half", () => archive.append(plan.close_up_to(most)))
  confirm(archive == entries and plan.size() == 0, "the archive")
  confirm(plan.opening == final_level, "the level that was carried forward")
  confirm(plan.limits_between(least, most).size == 1, "the limits of the closed plan")
}

fn time_clearing(edit plan: Plan<Int>) {
  timed_once("setting both limits for all time", () => {
    plan.apply([:set_floor(least, most, 1), :set_ceiling(least, most, 999_999)])
  })

  confirm(plan.limits_between(least, most).size == 1, "the limits that replaced them all")
}

// The tank is enlarged, and holds more than its first ceiling on every night that it's closed.
fn run_enlarged(size: Int) {
  Console.print("{size} nights in an enlarged tank")
  var plan = Plan<Int>.new(limits, 500_000)
  plan.apply([:set_ceiling(0, most, 2_000_000), :add(-1, 0, 1_000_000)])
  for day in 0..size {
    plan.add(day, day, if day % 2 == 0 { 1 } else { -1 })
  }

  timed("close_up_to", size, day => confirm(not plan.close_up_to(day).is_empty(), "the night"))

  saved = plan.save()
  confirm(saved.entries.is_empty() and saved.stretches.size == 1, "what's left after closing")
  confirm(Plan<Int>.load(saved).opening == 1_500_000 + size % 2, "the loaded opening level")
}

fn main() {
  size = match Env.args() {
    [text] => text.to_int() else panic("the argument is a number of entries")
    else => 200_000
  }

  run(size, size)
  run(size, 3)
  run_with_stretches(size)
  run_enlarged(size)
}
