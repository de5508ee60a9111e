// Lists the corrections that read differently, from the best to the worst.
//
// A goal's ranking only grows when a choice is waiting for it to, so none gets more than one ahead
// of the whole input's. Of all the choices that are wanted, the best is tried first, which keeps
// the rankings in order even if rules form a cycle.

import ./agenda as agendas { Agenda, Candidate, Choice }
import ./derivation { Derivation, ways_of }
import ./rankings as ranking { Rankings }
import ./scope as scopes { Scope }
import ./trace { Goal }

pub type Search { rankings: Rankings, agenda: Agenda, opened: Set<Goal> }

pub fn Search.new(scope: Scope) -> Search {
  var search = Search { rankings: Rankings(), agenda: Agenda(scope.root()), opened: Set() }
  search.open(scope, scope.root())
  search
}

// Returns the best derivation of the whole input that reads like none before it.
pub fn Search.next(edit self, scope: Scope) -> Frozen<Derivation>? {
  rank = @rankings.of(scope.root()).size
  while @agenda.pop() is some(candidate) {
    @attempt(scope, candidate)
    if @rankings.of(scope.root()).get(rank) is some(found) { return found }
  }

  none
}

fn Search.attempt(edit self, scope: Scope, candidate: Candidate) {
  choice = candidate.choice
  if @rankings.lacking(scope, choice) is some(subgoal) {
    @wait(scope, choice, subgoal)
  } else if @rankings.bound(scope, choice) > candidate.bound {
    // Its bound dates from before its parts were known.
    @offer(scope, choice)
  } else {
    @accept(scope, choice)
  }
}

fn Search.wait(edit self, scope: Scope, choice: Choice, subgoal: Goal) {
  @open(scope, subgoal)
  @agenda.wait(choice, subgoal)
}

fn Search.accept(edit self, scope: Scope, choice: Choice) {
  if @rankings.add(scope, choice) {
    released = @agenda.release(choice.goal)
    @offer_all(scope, released)
  }

  @offer_all(scope, successors(choice, scope.subgoals(choice).size))
}

// The choices to try after this one. Every pair of ranks comes after just one other.
fn successors(choice: Choice, subgoal_count: Size) -> List<Choice> {
  var next = List<Choice>()
  if subgoal_count > 0 and choice.second_rank == 0 {
    next.push(Choice { ..choice, first_rank: choice.first_rank + 1 })
  }

  if subgoal_count > 1 {
    next.push(Choice { ..choice, second_rank: choice.second_rank + 1 })
  }

  next
}

fn Search.open(edit self, scope: Scope, goal: Goal) {
  if @opened.has(goal) { return }
  @offer_all(scope, ways_of(scope.problem, goal).map(way => Choice { goal, way }))
  @opened.add(goal)
}

fn Search.offer_all(edit self, scope: Scope, choices: [Choice]) {
  for choice in choices { @offer(scope, choice) }
}

fn Search.offer(edit self, scope: Scope, choice: Choice) {
  bound = @rankings.bound(scope, choice)
  if bound.cost <= u64(scope.max_cost) { @agenda.add(Candidate { choice, bound }) }
}
