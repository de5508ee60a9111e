// What stays the same throughout a search for suggestions.

import ./agenda { Choice }
import ./chart { Layer, Problem }
import ./derivation
import ./reading { Vocabulary }
import ./repeats
import ./steps { Cost }
import ./trace { Goal, subgoals_of }

pub type Scope {
  pub readonly problem: Problem,
  pub readonly layers: [Layer],
  pub readonly max_cost: Cost,
  pub readonly vocabulary: Vocabulary,
  first_starts: List<List<Size>>,
}

pub fn Scope.new(problem: Problem, layers: [Layer], max_cost: Cost) -> Scope {
  Scope {
    problem,
    layers,
    max_cost,
    vocabulary: derivation.vocabulary_of(problem),
    first_starts: repeats.first_starts(problem.input),
  }
}

pub fn Scope.root(self) -> Goal {
  Goal { row: @problem.grammar.start_row, start: 0, size: @problem.input.size }
}

// Stretches with the same tokens share a ranking. It's repetitive input that has the most ways to
// reach each reading, so that's where this saves the most.
pub fn Scope.subgoals(self, choice: Choice) -> List<Goal> {
  subgoals_of(@problem, choice.goal, choice.way)
    .map(goal => Goal { ..goal, start: @first_starts[goal.size][goal.start] })
}
