// Scores, which rank corrections by their cost, then by their number of edits, and then by the
// number of nodes in their trees.

import ./steps { Cost, Costs, Step, edit_count, spares_fixed, total_cost }

// A grammar can call for any number of nodes and free insertions. The counts stop here, which is
// more than any limit on nodes and any input's size put together.
pub const countless = u64.max_value()

// Once the edits are too many to count, so are the nodes. Otherwise the nodes would break a tie
// that isn't one, and adding the same score to two others could swap their order.
pub data Score { cost: u64 = 0, edits: u64 = 0, nodes: u64 = 0 }
  where edits < countless or nodes == countless

pub Score is Ordered

// The score of what can't be done. It's over every limit.
pub const impossible = Score { cost: u64.max_value(), edits: countless, nodes: countless }

pub const one_node = Score { nodes: 1 }

// The lowest score that costs more than the limit.
pub fn just_over(limit: Cost) -> Score { Score { cost: u64(limit) + 1 } }

pub fn Score.plus(self, other: Score) -> Score {
  cost = @cost.checked_add(other.cost) else return impossible
  edits = @edits.saturating_add(other.edits)
  if edits == countless { return Score { cost, edits, nodes: countless } }
  Score { cost, edits, nodes: @nodes.saturating_add(other.nodes) }
}

// A quick test that's only false if the sum is no better. A count that wraps comes out too low, so
// it can only let a sum through to be worked out in full.
pub fn Score.may_lose_to(self, first: Score, second: Score) -> Bool {
  claim result or self <= first.plus(second)

  (cost, edits) = (first.cost +% second.cost, first.edits +% second.edits)
  if cost != @cost { return cost < @cost }
  if edits != @edits { return edits < @edits }
  first.nodes +% second.nodes < @nodes
}

// The score of a correction of any size.
pub spec fn score_for(cost: Int, edits: Int, nodes: Int) -> Score {
  if min(cost, min(edits, nodes)) < 0 or cost > u64.max_value() { return impossible }
  if edits >= countless {
    return Score { cost: u64(cost), edits: countless, nodes: countless }
  }

  Score {
    cost: u64(cost),
    edits: u64(edits),
    nodes: if nodes < countless { u64(nodes) } else { countless },
  }
}

// The score of some steps, whose trees have this many nodes.
pub spec fn total_score(costs: Costs, steps: [Step], nodes: Int) -> Score {
  if spares_fixed(steps) {
    score_for(total_cost(costs, steps), edit_count(steps), nodes)
  } else {
    impossible
  }
}

// A number that falls whenever the score does, to show that a loop ends.
pub spec fn Score.measure(self) -> Int {
  claim result >= 0

  (@cost * (countless + 1) + @edits) * (countless + 1) + @nodes
}
