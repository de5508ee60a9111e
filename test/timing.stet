// What the scripts that time the package have in common.

import nearest { Cost, Costs, Count, Suggestions, Token }
import tasks { Limits }
import /src/samples { grammar_of }

// Returns none, and logs why, if the work fails or goes over its limits.
pub fn within_limits<Answer: Copy + Owned, Failure: Copy + Shown>(
  title: Str,
  limits: Limits,
  work: concurrent fn() -> Answer fails Failure,
) -> Answer? {
  tasks.isolated(limits: limits, work) catch e {
    Log.line("{title}: {e}")
    return none
  }
}

pub data Request {
  rules: Text,
  input: List<Token>,
  count: Count,
  max_cost: Cost = 1000,
  margin: Cost? = none,
  costs: Costs = Costs {},
}

// Returns none, and logs why, if the list takes more than 1 GB, or more than a second over five
// times as long as the best correction.
pub fn Request.quick_list(self, title: Str) -> Suggestions? {
  grammar = grammar_of(@rules)
  start = Clock.monotonic()
  best = nearest.repair(grammar, @input, @max_cost, @costs)
  allowed = (Clock.monotonic() - start) * 5 + 1s
  limits = Limits { cpu: :total(allowed), memory: 1_000_000_000 }
  found = try within_limits(title, limits, () => {
    nearest.suggest(grammar, @input, @max_cost, @count, @costs, margin: @margin)
  })

  if found.repairs.first() != best { panic("the list begins with the best correction") }
  found
}
