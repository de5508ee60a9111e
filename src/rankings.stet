// What a search has found so far. Each goal has a ranking, with its best derivation for each
// reading, from the best to the worst.

import ./agenda { Choice }
import ./derivation { Derivation }
import ./reading { Readings }
import ./scope as scopes { Scope }
import ./score as scores { Score }
import ./trace { Goal, own_score }

type Ranking { derivations: List<Frozen<Derivation>>, readings: Readings }

// Returns whether its reading is new. Otherwise it's left out.
fn Ranking.add(edit self, take found: Derivation) -> Bool {
  if not @readings.add(found.reading) { return false }
  @derivations.push(Frozen.of(found))
  true
}

pub type Rankings { by_goal: Map<Goal, Ranking> }

pub fn Rankings.new() -> Rankings { Rankings { by_goal: Map() } }

pub fn Rankings.of(self, goal: Goal) -> [Frozen<Derivation>] {
  if @by_goal.get(goal) is some(ranking) { ranking.derivations[..] } else { [] }
}

// A subgoal whose ranking is still too short for the choice.
pub fn Rankings.lacking(self, scope: Scope, choice: Choice) -> Goal? {
  for at, subgoal in scope.subgoals(choice) {
    if choice.rank(at) >= @of(subgoal).size { return subgoal }
  }

  none
}

// The least that a choice can score, which is exact once its parts are known. A part that isn't can
// be no better than the last one that is, or than the chart's.
pub fn Rankings.bound(self, scope: Scope, choice: Choice) -> Score {
  var bound = own_score(scope.problem, choice.goal, choice.way)
  for at, subgoal in scope.subgoals(choice) {
    bound = bound.plus(@part_bound(scope, subgoal, choice.rank(at)))
  }

  bound
}

fn Rankings.part_bound(self, scope: Scope, goal: Goal, rank: Size) -> Score {
  known = @of(goal)
  if known.is_empty() { return scope.layers[goal.size][goal.row].scores[goal.start] }
  known[min(rank, known.size - 1)].score
}

// Puts the choice's derivation last in its goal's ranking if its reading is new, and says if it
// was.
pub fn Rankings.add(edit self, scope: Scope, choice: Choice) -> Bool {
  found = @derive(scope, choice)
  @by_goal.get_or_insert(choice.goal, Ranking { derivations: [], readings: Readings() }).add(found)
}

fn Rankings.derive(self, scope: Scope, choice: Choice) -> Derivation {
  subgoals = scope.subgoals(choice)
  parts = List.filled_by(subgoals.size, at => @of(subgoals[at])[choice.rank(at)])
  Derivation(scope.problem, scope.vocabulary, choice.goal, choice.way, parts)
}
