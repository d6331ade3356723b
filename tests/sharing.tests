// README.md's way for a server to hold a plan, with several callers at once.

import cores
import levels { Plan }
import ./helpers/tank { tank }

type Reservoir { plan: Plan<Text> }

fn Reservoir.draw(edit self, key: Text, day: Int, amount: u32) -> Bool {
  @plan.add(key, day, -Int(amount)) catch _ { return false }
  true
}

fn Reservoir.level_at(self, day: Int) -> Int { @plan.level_at(day) }

locked port Water = Reservoir { draw, level_at }

test "callers who draw at once get just what the tank can spare" {
  simulate(only: [], () => with Water = Reservoir { plan: tank() } {
    drawn = cores.map(["a", "b", "c", "d", "e"], key => Water.draw(key, 30, 100))
    expect drawn.count(was_accepted => was_accepted) == 3
    expect Water.level_at(30) == 150
  })
}
