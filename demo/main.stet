// Plans for a water tank that holds 1,000 liters and usually has to keep 100 in reserve.

import json
import levels { Limits, Plan, Saved }

fn print_plan(tank: Plan<Text>) {
  for entry in tank.entries() {
    Console.print(
      "  day {entry.time}: {entry.key} {entry.change}, level {tank.level_at(entry.time)}"
    )
  }
}

fn main() {
  var tank = Plan<Text>.new(Limits { floor: 100, ceiling: 1000 }, opening: 600)
  tank.add("orchard", 12, -350)
  tank.add("tanker", 20, 700)
  tank.add("barley", 28, -500)
  print_plan(tank)

  // There's enough on day 2, but the orchard would go short ten days later.
  tank.add("pond", 2, -300) catch refusal { Console.print("No pond on day 2: {refusal}") }
  Console.print("At most {tank.largest_withdrawal(2)} can be taken on day 2")
  if tank.earliest_fit(-300, 2) is some(day) {
    tank.add("pond", day, -300)
    Console.print("The pond can be filled on day {day}")
  }

  // The tanker can't be late by itself, but it can if the pond waits for it.
  tank.reschedule("tanker", 25) catch refusal { Console.print("No late tanker: {refusal}") }
  tank.apply([:reschedule("tanker", 25), :reschedule("pond", 25)])
  Console.print("With both put off:")
  print_plan(tank)

  // The dry season calls for a larger reserve, and so for another delivery.
  tank.set_floor(30, 90, 500) catch refusal { Console.print("No reserve yet: {refusal}") }
  tank.apply([:set_floor(30, 90, 500), :add("second tanker", 30, 700)])
  for stretch in tank.limits_between(1, 120) {
    Console.print("  days {stretch.first} to {stretch.last}: keep {stretch.floor}")
  }

  // By day 25 the first entries are finished with, so they go to the archive.
  archive = tank.close_up_to(25)
  Console.print("With {archive.size} entries archived, the tank opens at {tank.opening}:")
  print_plan(tank)

  // The whole plan is saved as one value, and comes back the same.
  text = json.encode(tank.save())
  loaded = Plan<Text>.load(json.decode<Saved<Text>>(text))
  Console.print("Saved and loaded, it holds {loaded.level_at(30)} on day 30")
}
