// Runs every call on a large plan, checks the answers, and prints how long each call takes. A call
// that scanned the entries would keep this from finishing. An argument sets the number of entries,
// and of stretches.

import levels { Entry, Limits, Plan }
import random
import /tests/helpers/pieces { reloaded_in_pieces }

const limits = Limits { floor: 0, ceiling: 1_000_000 }

fn timed<E>(name: Str, size: Int, step: fn(Int) fails E) fails E {
  start = Clock.monotonic()
  for index in 0..size { step(index) }
  Console.print("{name}: {(Clock.monotonic() - start).micros() * 1000 / size} ns each")
}

fn confirm(holds: Bool, what: Str) {
  if not holds { panic("wrong: {what}") }
}

fn run(size: Int, times: Int) {
  Console.print("{size} entries over {times} times")
  var plan = Plan<Int>.new(limits, 500_000), rng = random.new(1)
  timed("  add", size, key => plan.add(key, rng.below(times), rng.below(21) - 10))
  timed("  reschedule", size, key => plan.reschedule(key, rng.below(times)))
  timed("  level_at", size, _ => confirm(plan.level_at(rng.below(times)) > 0, "level"))
  timed("  largest_withdrawal, then earliest_fit", size, _ => {
    time = rng.below(times)
    confirm(plan.earliest_fit(-plan.largest_withdrawal(time) - 1, time) != time, "one more fits")
  })

  timed("  largest_deposit, then a refused add", size, _ => {
    time = rng.below(times)
    plan.add(-1, time, plan.largest_deposit(time) + 1) catch :above_ceiling(_) { return }
    panic("an overflow was accepted")
  })

  start = Clock.monotonic()
  rebuilt = reloaded_in_pieces(plan)
  Console.print("  saving and loading in pieces: {Clock.monotonic() - start}")
  confirm(rebuilt.size() == size and rebuilt.entries() == plan.entries(), "the rebuilt plan")

  timed("  remove", size, key => plan.remove(key))
  confirm(plan.size() == 0 and plan.largest_withdrawal(0) == 500_000, "the emptied plan")
}

fn run_with_stretches(size: Int) {
  Console.print("{size} entries among {size} stretches")
  (least, most) = (Int.min_value(), Int.max_value())
  var plan = Plan<Int>.new(limits, 500_000), rng = random.new(1)
  timed("  set_floor", size, day => plan.set_floor(day, day, 1000 + day % 7))
  timed("  set_ceiling", size, day => plan.set_ceiling(day, day, 900_000 + day % 5))
  timed("  add", size, key => plan.add(key, rng.below(size), rng.below(21) - 10))
  timed("  limits_at", size, _ => confirm(plan.limits_at(rng.below(size)).floor >= 1000, "floor"))
  timed("  largest_withdrawal, then earliest_fit", size, _ => {
    time = rng.below(size)
    confirm(plan.earliest_fit(-plan.largest_withdrawal(time) - 1, time) != time, "one more fits")
  })

  stretches = plan.limits_between(least, most)
  start = Clock.monotonic()
  pieced = reloaded_in_pieces(plan)
  Console.print("  saving and loading in pieces: {Clock.monotonic() - start}")
  confirm(stretches.size == size + 2, "the number of stretches")
  confirm(pieced.limits_between(least, most) == stretches, "the limits loaded in pieces")

  saving = Clock.monotonic()
  var loaded = Plan<Int>.load(plan.save())
  Console.print("  save, then load: {Clock.monotonic() - saving}")
  confirm(loaded.limits_between(least, most) == stretches, "the loaded limits")

  // It's closed one day at a time for the first half, and then all at once.
  var archive = List<Entry<Int>>()
  timed("  close_up_to", size / 2, day => archive.append(loaded.close_up_to(day)))
  closing = Clock.monotonic()
  archive.append(loaded.close_up_to(most))
  Console.print("  closing the other half: {Clock.monotonic() - closing}")
  confirm(archive == plan.entries() and loaded.size() == 0, "the archive")
  confirm(loaded.opening == plan.level_at(most), "the level that was carried forward")
  confirm(loaded.limits_between(least, most).size == 1, "the limits of the closed plan")

  clearing = Clock.monotonic()
  plan.apply([:set_floor(least, most, 1), :set_ceiling(least, most, 999_999)])
  Console.print("  setting both limits for all time: {Clock.monotonic() - clearing}")
  confirm(plan.limits_between(least, most).size == 1, "the limits that replaced them all")
}

// The tank is enlarged, and holds more than its first ceiling on every night that it's closed.
fn run_enlarged(size: Int) {
  Console.print("{size} nights in an enlarged tank")
  var plan = Plan<Int>.new(limits, 500_000)
  plan.apply([:set_ceiling(0, Int.max_value(), 2_000_000), :add(-1, 0, 1_000_000)])
  for day in 0..size {
    plan.add(day, day, if day % 2 == 0 { 1 } else { -1 })
  }

  timed("  close_up_to", size, day => confirm(not plan.close_up_to(day).is_empty(), "the night"))

  saved = plan.save()
  confirm(saved.entries.is_empty() and saved.stretches.size == 1, "what's left after closing")
  confirm(Plan<Int>.load(saved).opening == 1_500_000 + size % 2, "the loaded opening level")
}

fn main() {
  size = match Env.args() {
    [text] => text.to_int() else panic("the argument is a number of entries")
    else => 200_000
  }

  run(size, size)
  run(size, 3)
  run_with_stretches(size)
  run_enlarged(size)
}
