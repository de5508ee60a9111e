// What a search has found so far. Each goal has a ranking, with its best derivation for each
// reading, from the best to the worst.

part rankings_proofs

import ./agenda as agendas { Agenda, Choice }
import ./chart
import ./derivation { Derivation, is_goal, is_sound, own_words }
import ./reading { Readings }
import ./scope as scopes { Scope }
import ./score as scores { Score, impossible }
import ./trace { Goal, own_score, suits }

type Ranking { derivations: List<Frozen<Derivation>>, readings: Readings }
  claim @readings.added == @derivations.map(found => words_of(found))

// Returns whether its reading is new. Otherwise it's left out.
fn Ranking.add(edit self, take found: Derivation) -> Bool {
  claim result
    == every known in old @derivations { known.reading.words != (old found).reading.words }
  claim @derivations
    == if result { old @derivations + [Frozen.of(old found)] } else { old @derivations }

  if not @readings.add(found.reading) { return false }
  @derivations.push(Frozen.of(found))
  true
}

pub type Rankings { by_goal: Map<Goal, Ranking>, raises: ProofOnly<List<Raise>> }

pub fn Rankings.new() -> Rankings {
  claim result.is_new()

  Rankings { by_goal: Map(), raises: proof_only([]) }
}

pub fn Rankings.of(self, goal: Goal) -> [Frozen<Derivation>] {
  if @by_goal.get(goal) is some(ranking) { ranking.derivations[..] } else { [] }
}

// A subgoal whose ranking is still too short for the choice.
pub fn Rankings.lacking(self, scope: Scope, choice: Choice) -> Goal? {
  proved require is_choice(scope, choice)
  claim if result is some(subgoal) {
    @lacks(scope, choice, subgoal)
  } else {
    @has_parts(scope, choice)
  }

  for at, subgoal in scope.subgoals(choice) {
    if choice.index(at) >= @of(subgoal).size { return subgoal }
  }

  none
}

// The least that a choice can score, which is exact once its parts are known. A part that isn't can
// be no better than the last one that is, or than the chart's.
pub fn Rankings.bound(self, scope: Scope, choice: Choice) -> Score {
  proved require @is_valid(scope) and is_choice(scope, choice)
  claim result <= @least(scope, choice)
  claim if @has_parts(scope, choice) { result == @least(scope, choice) }

  proof scopes.parts_are_alike(scope, choice.goal, choice.way)
  subgoals = scope.subgoals(choice)
  first = @part_bound(scope, subgoals.get(0), choice.first_index)
  second = @part_bound(scope, subgoals.get(1), choice.second_index)
  proof adds_in_order(
    own(scope, choice),
    first,
    second,
    @part_score(scope, choice, 0),
    @part_score(scope, choice, 1),
  )
  own_score(scope.problem, choice.goal, choice.way).plus(first).plus(second)
}

fn Rankings.part_bound(self, scope: Scope, subgoal: Goal?, index: Size) -> Score {
  proved require @is_valid(scope) and if subgoal is some(part) { is_goal(scope.problem, part) }
  claim if subgoal is some(part) {
    result <= @score_at(scope, part, index)
      and (index >= @of(part).size or result == @score_at(scope, part, index))
  } else {
    result == Score {}
  }

  goal = subgoal else return Score {}
  known = @of(goal)
  if known.is_empty() { return scope.layers[goal.size][goal.row].scores[goal.start] }
  known[min(index, known.size - 1)].score
}

// Puts the choice's derivation last in its goal's ranking if its reading is new, and says if it
// was.
pub fn Rankings.add(edit self, scope: Scope, choice: Choice) -> Bool {
  proved require @is_valid(scope) and is_choice(scope, choice) and @has_parts(scope, choice)
  proved require @least(scope, choice) <= @floor(scope, choice.goal)
    and @least(scope, choice).cost <= scope.reach
  claim @is_valid(scope) and @follows(scope, old self) and @covers(scope, choice)
  claim every goal: Goal {
    @of(goal).size == (old self).of(goal).size + Int(result and goal == choice.goal)
  }

  spec before = self
  found = @derive(scope, choice)
  spec added = Frozen.of(found)
  is_new = @by_goal.get_or_insert(choice.goal, Ranking { derivations: [], readings: Readings() })
    .add(found)
  proof adding_keeps_order(scope, before, self, choice, added, is_new)
  is_new
}

fn Rankings.derive(self, scope: Scope, choice: Choice) -> Derivation {
  proved require @is_valid(scope) and is_choice(scope, choice) and @has_parts(scope, choice)
  proved require @least(scope, choice) < impossible
  claim @is_made_by(scope, choice, result)

  proof scopes.parts_are_alike(scope, choice.goal, choice.way)
  proof scopes.has_vocabulary(scope)
  subgoals = scope.subgoals(choice)
  parts = List.filled_by(subgoals.size, at => @of(subgoals[at])[choice.index(at)])
  Derivation(scope.problem, scope.vocabulary, choice.goal, choice.way, parts)
}

// Records, for the proofs alone, that no wanted goal has anything left that scores below the bound.
pub fn Rankings.raise(edit self, raise: ProofOnly<Raise>) {
  claim @is_raised(old self, raise)

  @raises = proof_only(@raises + [raise])
}
