// Lists the corrections that read differently, from the best to the worst.
//
// A goal's ranking only grows when a choice is waiting for it to, so none gets more than one ahead
// of the whole input's. Of all the choices that are wanted, the best is tried first, which keeps
// the rankings in order even if rules form a cycle.

part search_end_proofs, search_proofs

import ./agenda as agendas { Agenda, Candidate, Choice }
import ./chart
import ./derivation { Derivation, is_goal, ways_of }
import ./patience { Patience, comparing_effort, goal_effort }
import ./rankings as ranking { Raise, Rankings, is_choice }
import ./rival_proofs
import ./scope as scopes { Scope }
import ./score { Score, just_over }
import ./steps
import ./trace { Goal }
import ./tree

pub type Search {
  rankings: Rankings,
  agenda: Agenda,
  opened: Set<Goal>,
  // How much it has done, as patience.stet counts that.
  effort: Int = 0,
}

pub type Outcome = found(Frozen<Derivation>) | no_more | gave_up

pub fn Search.new(scope: Scope) -> Search {
  claim result.is_valid(scope) and result.found(scope).is_empty()

  var search = Search { rankings: Rankings(), agenda: Agenda(scope.root()), opened: Set() }
  proof ranking.starts_valid(scope, search.rankings)
  search.open(scope, scope.root())
  search
}

// Finds the best derivation of the whole input that reads like none before it. It gives up once all
// the search's effort so far is more than its patience, if that's limited.
pub fn Search.next(edit self, scope: Scope, patience: Patience?) -> Outcome {
  proved require @is_valid(scope)
  claim terminates
  claim @is_valid(scope)
  claim match result {
    :found(found) => @found(scope) == (old self).found(scope) + [found]
    :no_more => @found(scope) == (old self).found(scope) and @floor(scope).cost > scope.reach
    :gave_up => patience is not none
  }

  count = @rankings.of(scope.root()).size
  loop {
    invariant @is_valid(scope) and @found(scope) == (old self).found(scope)
    decreases (@room(scope, count), @agenda.work())

    if patience is some(most) and @effort > most.effort { return :gave_up }
    spec before = self
    candidate = @pop(scope) else return :no_more
    @attempt(scope, candidate)
    @effort = @effort.saturating_add(comparing_effort(candidate))
    if @rankings.of(scope.root()).get(count) is some(found) { return :found(found) }
    proof uses_up_room(scope, before, self)
  }
}

fn Search.pop(edit self, scope: Scope) -> Candidate? {
  proved require @is_valid(scope)
  claim @is_orderly(scope) and @is_as_far_as(old self)
  claim every goal: Goal { @rankings.of(goal) == (old @rankings).of(goal) }
  claim if result is some(best) {
    @holds(scope, best) and @agenda.work() == (old @agenda).work() - best.work()
  } else {
    @is_valid(scope) and @floor(scope).cost > scope.reach
  }

  spec before = self
  best = @agenda.pop()
  spec raise = Raise {
    agenda: before.agenda,
    bound: if best is some(candidate) { candidate.bound } else { just_over(scope.reach) },
  }

  @rankings.raise(proof_only(raise))
  spec raised = Search { ..before, rankings: @rankings }
  proof may_raise(scope, before, raised, raise)
  proof popping_keeps_order(scope, raised, self, best)
  best
}

fn Search.attempt(edit self, scope: Scope, candidate: Candidate) {
  proved require @is_orderly(scope) and @holds(scope, candidate)
  claim @is_valid(scope) and @is_a_step_from(old self)
  claim @is_further_than(old self) or @agenda.work() < (old @agenda).work() + candidate.work()

  choice = candidate.choice
  if @rankings.lacking(scope, choice) is some(subgoal) {
    @wait(scope, choice, subgoal)
  } else if @rankings.bound(scope, choice) > candidate.bound {
    // Its bound dates from before its parts were known.
    @offer(scope, choice)
  } else {
    @accept(scope, choice)
  }
}

fn Search.wait(edit self, scope: Scope, choice: Choice, subgoal: Goal) {
  proved require @is_orderly(scope) and is_due(scope, @rankings, choice)
  proved require @agenda.is_wanted(choice.goal) and @rankings.lacks(scope, choice, subgoal)
  claim @is_orderly(scope)
    and @takes_on(scope, old self, choice)
    and identical(@rankings, old @rankings)
  claim @is_as_far_as(old self)
    and (@is_further_than(old self) or @agenda.work() == (old @agenda).work())

  proof scopes.parts_are_alike(scope, choice.goal, choice.way)
  proof stays_behind(scope, @rankings, choice)
  @open(scope, subgoal)
  spec before = self
  @agenda.wait(choice, subgoal)
  proof waiting_keeps_order(scope, before, self, choice, subgoal)
}

fn Search.accept(edit self, scope: Scope, choice: Choice) {
  proved require @is_orderly(scope) and @can_accept(scope, choice)
  claim @is_orderly(scope) and @takes_on(scope, old self, choice) and @is_a_step_from(old self)
  claim @is_further_than(old self)
    or @agenda.work() < (old @agenda).work() + choice.work() - score.impossible.measure()

  @record(scope, choice)
  next = successors(choice, scope.subgoals(choice).size)
  proof successors_are_due(scope, @rankings, choice)
  @offer_all(scope, next)
  proof successors_take_on(scope, self, choice)
}

// Ranks the choice's derivation if its reading is new, and then wakes the choices that waited for
// it.
fn Search.record(edit self, scope: Scope, choice: Choice) {
  proved require @is_orderly(scope) and @can_accept(scope, choice)
  claim @is_orderly(scope) and @loses_nothing(scope, old self) and @is_a_step_from(old self)
  claim @rankings.covers(scope, choice) and is_due(scope, @rankings, choice)
  claim @is_further_than(old self) or @agenda.work() == (old @agenda).work()

  spec before = self
  is_new = @rankings.add(scope, choice)
  released = if is_new { @agenda.release(choice.goal) } else { [] }
  proof recording_keeps_order(scope, before, self, choice, is_new)
  @offer_all(scope, released)
}

// The choices to try after this one. Every pair of indexes comes after just one other.
fn successors(choice: Choice, subgoal_count: Size) -> List<Choice> {
  // The next index has to be a Size too. It is, since no list is long enough to use them all up.
  proved require max(choice.first_index, choice.second_index) < Size.largest()
  claim every other: Choice {
    result.has(other) == is_successor(choice, subgoal_count, other)
  }

  claim work_of(result) < choice.work() - score.impossible.measure()

  var next = List<Choice>()
  if subgoal_count > 0 and choice.second_index == 0 {
    next.push(Choice { ..choice, first_index: choice.first_index + 1 })
  }

  if subgoal_count > 1 {
    next.push(Choice { ..choice, second_index: choice.second_index + 1 })
  }

  next
}

fn Search.open(edit self, scope: Scope, goal: Goal) {
  proved require @is_orderly(scope) and is_goal(scope.problem, goal)
  claim @is_orderly(scope) and @loses_nothing(scope, old self)
  claim identical(@rankings, old @rankings) and @agenda.waits_like(old @agenda)
  claim every other: Goal {
    @opened.has(other) == (other == goal or (old @opened).has(other))
  }

  claim if (old @opened).has(goal) { @agenda.work() == (old @agenda).work() }

  if @opened.has(goal) { return }
  firsts = ways_of(scope.problem, goal).map(way => Choice { goal, way })
  @offer_all(scope, firsts)
  spec before = self
  @opened.add(goal)
  @effort = @effort.saturating_add(goal_effort)
  proof opening_keeps_order(scope, before, self, goal)
}

fn Search.offer_all(edit self, scope: Scope, choices: [Choice]) {
  proved require @is_orderly(scope) and every choice in choices { is_due(scope, @rankings, choice) }
  claim @is_orderly(scope) and @has_only_offered(old self) and @loses_nothing(scope, old self)
  claim every choice in choices { @accounts_from(scope, choice) }
  claim @agenda.work() <= (old @agenda).work() + work_of(choices)

  for at, choice in choices {
    invariant @agenda.work() <= (old @agenda).work() + work_of(choices[..at])

    @offer(scope, choice)
  }
}

fn Search.offer(edit self, scope: Scope, choice: Choice) {
  proved require @is_orderly(scope) and is_due(scope, @rankings, choice)
  claim @is_orderly(scope) and @has_only_offered(old self) and @takes_on(scope, old self, choice)
  claim @agenda.work()
    <= (old @agenda).work() + choice.work() - (old @rankings).bound(scope, choice).measure()

  spec before = self
  @effort = @effort.saturating_add(1)
  bound = @rankings.bound(scope, choice)
  if bound.cost <= u64(scope.reach) { @agenda.add(Candidate { choice, bound }) }
  proof offering_keeps_order(scope, before, self, Candidate { choice, bound })
}
