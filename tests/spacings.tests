// Plans with spacings that are nearly as wide as the chain is long, among too many items for a
// model. A chain with cap 1 keeps any spacing, so it shows what the search has to match.

import random
import stones { Plan, Request, Variety, VarietyRefusal, plan_varied }
import ./measures { difference }

data Drawn { values: List<Int>, groups: List<Int?>, request: Request }

// Draws numbers or five levels, whose groups come in turn or at random. Any waypoint is often in an
// endpoint's group.
fn draw(edit rng: random.Rng) -> Drawn {
  (count, group_count) = (100 + rng.below(100), 15 + rng.below(20))
  (has_levels, is_in_turn) = (rng.below(2) == 0, rng.below(2) == 0)
  (from, to) = if rng.below(2) == 0 { (0, count - 1) } else { (count - 1, 0) }
  waypoints: List<Int> = match rng.below(3) {
    0 => []
    1 => [count / 4 + rng.below(count / 2)]
    else => [count / 2 / group_count * group_count]
  }

  Drawn {
    values: List.filled_by(count, at => if has_levels { 5 * at / count } else { at }),
    groups: List.filled_by(count, at => {
      some(if is_in_turn { at % group_count } else { rng.below(group_count) })
    }),
    request: Request { from, to, steps: 6 + rng.below(9), waypoints, sharing_effort: 200_000_000 },
  }
}

fn Drawn.plan(self, spacing: Int = 0, cap: Int? = none) -> Plan {
  plan_varied(@values, @request, Variety { groups: @groups, spacing, cap }, difference)
}

test "a wide spacing is settled, and is no rougher than cap 1" {
  var rng = random.new(each(0..100))
  drawn = draw(edit rng)
  found = drawn.plan(drawn.request.steps - rng.below(4)) catch VarietyRefusal(:no_varied_chain) {
    expect drawn.plan(cap: 1) fails VarietyRefusal(:over_cap(_) | :no_varied_chain)
    return
  }

  expect found.lower_bound == found.largest_jump
  capped = drawn.plan(cap: 1) catch VarietyRefusal(:over_cap(_)) { return }
  expect found.largest_jump <= capped.largest_jump
}
