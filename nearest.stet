// Finds the cheapest edits that make a short sequence of tokens fit a context-free grammar.

pub module

import ./src/chart
import ./src/edits
import ./src/grammar as grammars
import ./src/steps { source, spares_fixed, target, total_cost }
import ./src/trace
import ./src/tree { is_parse, leaves }

pub type Symbol = grammars.Symbol
pub type Rule = grammars.Rule
pub type Grammar = grammars.Grammar
pub type UndefinedName = grammars.UndefinedName
pub type Token = steps.Token
pub type Step = steps.Step
pub type Edit = edits.Edit
pub type Cost = steps.Cost
pub type Costs = steps.Costs
pub type Tree = tree.Tree
pub type TooLarge = trace.TooLarge

pub data Repair {
  cost: Cost,
  // The changes, from left to right.
  edits: List<Edit>,
  // The same changes with the kept tokens among them, as a diff would show them.
  steps: List<Step>,
  tokens: List<Token>,
  tree: Tree,
}

// Returns the cheapest correction of the input, or none if none costs `max_cost` or less. Of the
// cheapest ones, it returns one with the fewest edits.
//
// The time grows with the cube of the input's size, and the memory with its square.
pub fn repair(
  grammar: Grammar,
  input: [Token],
  max_cost: Cost,
  costs: Costs = Costs {},
  max_nodes: Size = 1_000_000,
) -> Repair? fails TooLarge {
  // The tree is a parse of the corrected tokens.
  claim if succeeds and result is some(found) {
    is_parse(grammar.rules, :name(grammar.start), found.tree) and leaves(found.tree) == found.tokens
  }

  // The steps turn the input into those tokens, and neither delete nor replace a fixed one.
  claim if succeeds and result is some(found) {
    source(found.steps) == input
      and target(found.steps) == found.tokens
      and spares_fixed(found.steps)
  }

  // The cost is that of the steps, and is within the limit.
  claim if succeeds and result is some(found) {
    found.cost == total_cost(costs, found.steps) and found.cost <= max_cost
  }

  problem = chart.Problem(grammar, input, costs, max_cost)
  var piece = try trace.best_piece(problem, chart.fill(problem), max_nodes)
  proof chart.score_is_cost_and_edits(problem, piece.steps)
  Repair {
    cost: piece.steps.sum(step => costs.of(step)),
    edits: edits.edits_in(piece.steps),
    steps: piece.steps,
    tokens: steps.corrected(piece.steps),
    tree: piece.trees.remove(0),
  }
}
