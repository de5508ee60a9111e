// Lists the corrections that read differently, from the best to the worst.
//
// Each goal has a ranking, with its best derivation for each reading. A ranking only grows when a
// choice is waiting for it to, so none gets far ahead of the whole input's. Of all the choices that
// are wanted, the best is tried first, which keeps the rankings in order even if rules form a
// cycle.

import ./agenda { Agenda, Candidate, Choice }
import ./chart { Layer, Problem }
import ./derivation as derivations { Derivation, ways_of }
import ./reading { Readings, Vocabulary }
import ./repeats
import ./score { Score }
import ./steps { Cost }
import ./trace { Goal, own_score, subgoals_of }

// What stays the same throughout a search.
pub type Scope {
  pub readonly problem: Problem,
  pub readonly layers: [Layer],
  pub readonly max_cost: Cost,
  pub readonly vocabulary: Vocabulary,
  first_starts: List<List<Size>>,
}

pub fn Scope.new(problem: Problem, layers: [Layer], max_cost: Cost) -> Scope {
  Scope {
    problem,
    layers,
    max_cost,
    vocabulary: derivations.vocabulary_of(problem),
    first_starts: repeats.first_starts(problem.input),
  }
}

// Stretches with the same tokens share a ranking. It's repetitive input that has the most ways to
// reach each reading, so that's where this saves the most.
fn Scope.subgoals(self, choice: Choice) -> List<Goal> {
  subgoals_of(@problem, choice.goal, choice.way)
    .map(goal => Goal { ..goal, start: @first_starts[goal.size][goal.start] })
}

type Ranking { derivations: List<Frozen<Derivation>>, readings: Readings }

type Rankings = Map<Goal, Ranking>

pub type Search { rankings: Rankings, agenda: Agenda }

pub fn Search.new(scope: Scope) -> Search {
  root = Goal { row: scope.problem.grammar.start_row, start: 0, size: scope.problem.input.size }
  var search = Search { rankings: Map(), agenda: Agenda(root) }
  search.open(scope, root)
  search
}

// Returns the best derivation of the whole input that reads like none before it.
pub fn Search.next(edit self, scope: Scope) -> Frozen<Derivation>? {
  while @agenda.pop() is some(candidate) {
    found = @attempt(scope, candidate) else continue
    if found.goal == @agenda.root { return found }
  }

  none
}

// Returns the candidate's derivation, if that's the next in its goal's ranking.
fn Search.attempt(edit self, scope: Scope, candidate: Candidate) -> Frozen<Derivation>? {
  choice = candidate.choice
  var parts = List<Frozen<Derivation>>()
  for at, subgoal in scope.subgoals(choice) {
    part = ranked(@rankings, subgoal).get(choice.rank(at)) else {
      @open(scope, subgoal)
      @agenda.wait(choice, subgoal)
      return none
    }

    parts.push(part)
  }

  // Its bound may date from before its parts were known.
  if bound_of(scope, @rankings, choice) > candidate.bound {
    @offer(scope, [choice])
    return none
  }

  @offer(scope, successors(choice, parts.size))
  found = Derivation(scope.problem, scope.vocabulary, choice.goal, choice.way, parts)
  edit ranking = @rankings[choice.goal]
  if not ranking.readings.add(found.reading) { return none }
  shared = Frozen.of(found)
  ranking.derivations.push(shared)
  released = @agenda.release(choice.goal)
  @offer(scope, released)
  shared
}

// The choices to try after this one. Every pair of ranks comes after just one other.
fn successors(choice: Choice, subgoal_count: Size) -> List<Choice> {
  var next = List<Choice>()
  if subgoal_count > 0 and choice.second_rank == 0 {
    next.push(Choice { ..choice, first_rank: choice.first_rank + 1 })
  }

  if subgoal_count > 1 {
    next.push(Choice { ..choice, second_rank: choice.second_rank + 1 })
  }

  next
}

fn Search.open(edit self, scope: Scope, goal: Goal) {
  if @rankings.has(goal) { return }
  @rankings[goal] = Ranking { derivations: [], readings: Readings() }
  @offer(scope, ways_of(scope.problem, goal).map(way => Choice { goal, way }))
}

fn Search.offer(edit self, scope: Scope, choices: [Choice]) {
  for choice in choices {
    bound = bound_of(scope, @rankings, choice)
    if bound.cost <= u64(scope.max_cost) { @agenda.add(Candidate { choice, bound }) }
  }
}

fn ranked(rankings: Rankings, goal: Goal) -> [Frozen<Derivation>] {
  if rankings.get(goal) is some(ranking) { ranking.derivations[..] } else { [] }
}

// The least that a choice can score, which is exact once its parts are known. A part that isn't can
// be no better than the last one that is, or than the chart's.
fn bound_of(scope: Scope, rankings: Rankings, choice: Choice) -> Score {
  var bound = own_score(scope.problem, choice.goal, choice.way)
  for at, subgoal in scope.subgoals(choice) {
    known = ranked(rankings, subgoal)
    bound = bound.plus(
      if known.is_empty() {
        scope.layers[subgoal.size][subgoal.row].scores[subgoal.start]
      } else {
        known[min(choice.rank(at), known.size - 1)].score
      }
    )
  }

  bound
}
