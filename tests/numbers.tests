// No number that README.md allows makes a call panic. `claim never panics` only covers the numbers
// that the parameters' types let in, so these begin as plain Ints, as a caller's would.

import nearest { Costs, TooLarge, repair, suggest }
import random
import /src/samples { doubling_rules, grammar_of, tokens_of }

// It's at most one away from a power of two, and anywhere from 0 to the largest Int.
fn near_a_power(edit rng: random.Rng) -> Int {
  (Int.max_value() >> rng.below(64)).saturating_add(rng.below(3))
}

test "every cost, limit and margin from 0 is taken, and every count from 1" (seed: u64) {
  var rng = random.new(seed)
  (grammar, input) = (grammar_of("S = a"), tokens_of("b"))
  [insert, delete, replace, max_cost, margin, count, max_nodes] =
    List.filled_by(7, _ => near_a_power(edit rng)) else panic("there are seven")
  costs = Costs { insert, delete, replace }
  least = min(replace, insert.saturating_add(delete))
  found = suggest(
    grammar,
    input,
    max_cost,
    max(count, 1),
    costs,
    max_nodes,
    margin,
  ) catch TooLarge(e) {
    expect least <= max_cost and max_nodes < 2 and e.max_nodes == max_nodes
    return
  }

  expect found.is_complete
    and found.repairs.first() == repair(grammar, input, max_cost, costs, max_nodes)
  expect found.repairs.first()?.cost == if least <= max_cost { least } else { none }
}

test "a tree that's over any limit is refused by that limit" {
  max_nodes = Int.max_value() >> each(0..62)
  rules = doubling_rules(each(63, 64, 200), each("", "a"))
  free = Costs { insert: 0 }
  expect repair(grammar_of(rules), [], 0, free, max_nodes) fails TooLarge { max_nodes: limit }
    and limit == max_nodes

  found = suggest(grammar_of("S = b; S = A0 b b; {rules}"), [], 0, 9, free, max_nodes)
  expect found.repairs.size == 1 and not found.is_complete
}
