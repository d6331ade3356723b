// Ways to save a plan and load it again.

import json { Json }
import levels { BadOpening, Plan, Saved }
import ./pieces { reloaded_in_pieces }

// Saves a plan and loads it again, and expects the older way to give the same if it can.
pub fn reloaded<K: Key + Ordered + Copy + Owned>(plan: Plan<K>) -> Plan<K> {
  loaded = Plan<K>.load(plan.save())
  if plan.limits.floor <= plan.opening <= plan.limits.ceiling {
    expect reloaded_in_pieces(plan).save() == loaded.save()
  } else {
    expect reloaded_in_pieces(plan) fails BadOpening { .. }
  }

  loaded
}

// Saves a plan as JSON, passes that through a tool that keeps numbers as doubles, and loads it.
pub fn reloaded_through_doubles<K: Key + Ordered + Copy + Owned + Json>(plan: Plan<K>) -> Plan<K> {
  written = json.parse(json.encode(plan.save()))
  Plan<K>.load(json.decode<Saved<K>>(with_doubles(written.root())))
}

fn with_doubles(node: json.Node) -> Text {
  match node.value() {
    :number(_) => node.float().to_fixed(0)
    :list(items) => "[" + items.map(item => with_doubles(item)).join(",") + "]"
    :object(members) => "\{"
      + members.map(member => "{json.quote(member.name)}:{with_doubles(member.value)}").join(",")
      + "}"
    else => node.json()
  }
}
