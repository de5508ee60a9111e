// What stays the same throughout a search for suggestions.

import ./agenda { Choice }
import ./chart { Layer, Problem, Way }
import ./derivation { are_alike, is_goal, is_vocabulary }
import ./reading { Vocabulary }
import ./repeats
import ./steps { Cost }
import ./trace { Goal, own_score, score_of, subgoals_by, subgoals_of, suits }

pub type Scope {
  pub readonly problem: read Problem,
  pub readonly layers: [Layer],
  // The most that a suggestion may cost, by both the caller's limit and the margin.
  pub readonly reach: Cost,
  pub readonly vocabulary: Vocabulary,
  first_starts: List<List<Size>>,
}
  claim is_prepared(@problem, @layers, @vocabulary, @first_starts)

pub fn Scope.new(problem: Problem, layers: [Layer], reach: Cost) -> Scope {
  proved require trace.is_traceable(problem, layers)
  claim identical(result.problem, problem) and result.layers == layers and result.reach == reach

  Scope {
    problem,
    layers,
    reach,
    vocabulary: derivation.vocabulary_of(problem),
    first_starts: repeats.first_starts(problem.input),
  }
}

pub fn Scope.root(self) -> Goal { trace.root_of(@problem) }

// Stretches with the same tokens share a ranking. It's repetitive input that has the most ways to
// reach each reading, so that's where this saves the most.
pub fn Scope.subgoals(self, choice: Choice) -> List<Goal> {
  proved require suits(@problem, choice.goal, choice.way)
  claim result == @parts(choice.goal, choice.way)

  // A search calls this for every choice, so it makes no second list.
  var subgoals = subgoals_of(@problem, choice.goal, choice.way)
  for edit goal in subgoals { goal.start = @first_starts[goal.size][goal.start] }
  subgoals
}

// The claims above are written in terms of these definitions.

spec fn is_prepared(
  problem: Problem,
  layers: [Layer],
  vocabulary: Vocabulary,
  first_starts: [List<Size>],
) -> Bool {
  opaque

  trace.is_traceable(problem, layers)
    and is_vocabulary(problem, vocabulary)
    and first_starts.size == problem.input.size + 1
    and repeats.are_lines(problem.input, first_starts)
}

spec fn Scope.first_like(self, goal: Goal) -> Goal {
  Goal { ..goal, start: (@first_starts.get(goal.size) else []).get(goal.start) else 0 }
}

pub spec fn Scope.parts(self, goal: Goal, way: Way) -> [Goal] {
  opaque

  claim result.size <= 2

  subgoals_by(@problem, goal, way).map(subgoal => @first_like(subgoal))
}

pub proof fn parts_are_alike(scope: Scope, goal: Goal, way: Way) {
  spec subgoals = subgoals_by(scope.problem, goal, way)

  require suits(scope.problem, goal, way)

  claim scope.parts(goal, way).size == subgoals.size and every at, part in scope.parts(goal, way) {
    is_goal(scope.problem, part) and are_alike(scope.problem, subgoals[at], part)
  }
}

// The chart's way for one stretch will do for any other with the same tokens.
pub proof fn alike_scores_no_more(scope: Scope, goal: Goal, other: Goal) {
  spec layers = scope.layers

  require is_goal(scope.problem, other), are_alike(scope.problem, goal, other)
  decreases (other.size, score_of(layers, other).measure(), trace.turn_of(layers, other))

  claim score_of(layers, goal) <= score_of(layers, other)

  if score_of(layers, other) < scope.problem.too_high {
    way = trace.way_of(layers, other)
    (parts, others) =
      (subgoals_by(scope.problem, goal, way), subgoals_by(scope.problem, other, way))
    trace.leads_down(scope.problem, layers, other)
    ways_are_alike(scope.problem, goal, other, way)
    if parts.size > 0 { alike_scores_no_more(scope, parts[0], others[0]) }
    if parts.size > 1 { alike_scores_no_more(scope, parts[1], others[1]) }
    trace.offers_a_sum(scope.problem, layers, goal, way)
    trace.offers_a_sum(scope.problem, layers, other, way)
  }
}

proof fn ways_are_alike(problem: Problem, goal: Goal, other: Goal, way: Way) {
  spec others = subgoals_by(problem, other, way)

  require suits(problem, other, way), are_alike(problem, goal, other)

  claim suits(problem, goal, way)
    and own_score(problem, goal, way) == own_score(problem, other, way)

  claim subgoals_by(problem, goal, way).size == others.size
    and every at, part in subgoals_by(problem, goal, way) { are_alike(problem, part, others[at]) }
}

pub proof fn has_vocabulary(scope: Scope) { claim is_vocabulary(scope.problem, scope.vocabulary) }
