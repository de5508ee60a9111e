// Finds the cheapest edits that make a short sequence of tokens fit a context-free grammar.

pub module

import ./src/chart
import ./src/edits
import ./src/grammar as grammars
import ./src/steps
import ./src/trace
import ./src/tree

pub type Symbol = grammars.Symbol
pub type Rule = grammars.Rule
pub type Grammar = grammars.Grammar
pub type UndefinedName = grammars.UndefinedName
pub type Token = steps.Token
pub type Step = steps.Step
pub type Edit = edits.Edit
pub type Cost = steps.Cost
pub type Costs = steps.Costs
pub type Tree = tree.Tree
pub type TooLarge = trace.TooLarge

pub data Repair {
  cost: Cost,
  // The changes, from left to right.
  edits: List<Edit>,
  // The same changes with the kept tokens among them, as a diff would show them.
  steps: List<Step>,
  tokens: List<Token>,
  tree: Tree,
}

// Returns the cheapest correction of the input, or none if none costs `max_cost` or less. Of the
// cheapest ones, it returns one with the fewest edits.
//
// The time grows with the cube of the input's size, and the memory with its square.
pub fn repair(
  grammar: Grammar,
  input: [Token],
  max_cost: Cost,
  costs: Costs = Costs {},
  max_nodes: Size = 1_000_000,
) -> Repair? fails TooLarge {
  problem = chart.Problem(grammar, input, costs, max_cost)
  var piece = try trace.best_piece(problem, chart.fill(problem), max_nodes)
  Repair {
    cost: piece.steps.sum(step => costs.of(step)),
    edits: edits.edits_in(piece.steps),
    steps: piece.steps,
    tokens: steps.corrected(piece.steps),
    tree: piece.trees.remove(0),
  }
}
