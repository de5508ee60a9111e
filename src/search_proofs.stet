// Why a search passes nothing over. Each choice of an opened goal has been covered, or is out of
// reach, or follows from one on the agenda that scores no more than it does.

part of search

pub spec fn Search.found(self, scope: Scope) -> [Frozen<Derivation>] { @rankings.of(scope.root()) }

// No reading that's yet to be found scores less than this.
pub spec fn Search.floor(self, scope: Scope) -> Score { @rankings.floor(scope, scope.root()) }

pub spec fn Search.is_valid(self, scope: Scope) -> Bool {
  @is_orderly(scope) and @opened.has(scope.root()) and every choice: Choice {
    if @opened.has(choice.goal) { @accounts_for(scope, choice) }
  }
}

// The later choice is the earlier one, or is reached from it by taking successors.
spec fn leads_to(earlier: Choice, later: Choice) -> Bool {
  earlier.goal == later.goal
    and earlier.way == later.way
    and if earlier.second_index == 0 {
      earlier.first_index <= later.first_index
    } else {
      earlier.first_index == later.first_index and earlier.second_index <= later.second_index
    }
}

spec fn is_successor(choice: Choice, subgoal_count: Int, next: Choice) -> Bool {
  rise = (next.first_index - choice.first_index, next.second_index - choice.second_index)
  leads_to(choice, next)
    and ((subgoal_count > 0 and rise == (1, 0)) or (subgoal_count > 1 and rise == (0, 1)))
}

// All the choices that lead to this one are covered.
spec fn is_due(scope: Scope, rankings: Rankings, choice: Choice) -> Bool {
  opaque

  claim if result { is_choice(scope, choice) }

  is_choice(scope, choice) and every earlier: Choice {
    if leads_to(earlier, choice) and earlier != choice { rankings.covers(scope, earlier) }
  }
}

spec fn is_pending(agenda: Agenda, choice: Choice) -> Bool {
  opaque

  (any candidate: Candidate {
    agenda.is_ready(candidate) and leads_to(candidate.choice, choice)
  })
    or any goal: Goal {
      any waiter in agenda.waiting_for(goal) { leads_to(waiter, choice) }
    }
}

spec fn Search.accounts_for(self, scope: Scope, choice: Choice) -> Bool {
  opaque

  if is_choice(scope, choice) {
    @rankings.covers(scope, choice)
      or @rankings.least(scope, choice).cost > scope.reach
      or is_pending(@agenda, choice)
  }
}

spec fn Search.accounts_from(self, scope: Scope, choice: Choice) -> Bool {
  every later: Choice {
    if leads_to(choice, later) { @accounts_for(scope, later) }
  }
}

spec fn Search.loses_nothing(self, scope: Scope, before: Search) -> Bool {
  every choice: Choice {
    if before.accounts_for(scope, choice)
        or (@opened.has(choice.goal) and not before.opened.has(choice.goal)) {
      @accounts_for(scope, choice)
    }
  }
}

spec fn Search.takes_on(self, scope: Scope, before: Search, choice: Choice) -> Bool {
  @loses_nothing(scope, before) and @accounts_from(scope, choice)
}

spec fn Search.has_only_offered(self, before: Search) -> Bool {
  identical(@rankings, before.rankings)
    and identical(@opened, before.opened)
    and @agenda.waits_like(before.agenda)
}

// Whatever is on the agenda belongs there.
spec fn Search.is_orderly(self, scope: Scope) -> Bool {
  @rankings.is_valid(scope)
    and @agenda.is_valid()
    and @agenda.root == scope.root()
    and @has_sound_candidates(scope)
    and @has_sound_waiters(scope)
    and @has_sound_goals(scope)
}

spec fn Search.has_sound_candidates(self, scope: Scope) -> Bool {
  opaque

  every candidate: Candidate {
    if @agenda.is_ready(candidate) {
      is_due(scope, @rankings, candidate.choice)
        and candidate.bound.cost <= scope.reach
        and candidate.bound <= @rankings.least(scope, candidate.choice)
    }
  }
}

spec fn Search.has_sound_waiters(self, scope: Scope) -> Bool {
  opaque

  every goal: Goal {
    every waiter in @agenda.waiting_for(goal) {
      @agenda.is_wanted(goal)
        and is_due(scope, @rankings, waiter)
        and @rankings.lacks(scope, waiter, goal)
    }
  }
}

spec fn Search.has_sound_goals(self, scope: Scope) -> Bool {
  opaque

  every goal: Goal {
    (if @opened.has(goal) { is_goal(scope.problem, goal) })
      and @rankings.of(goal).size <= @found(scope).size + 1
      and if @agenda.is_wanted(goal) and goal != scope.root() {
        @opened.has(goal) and @rankings.of(goal).size <= @found(scope).size
      }
  }
}

// The candidate has just been taken off the agenda, as the best one there.
spec fn Search.holds(self, scope: Scope, best: Candidate) -> Bool {
  is_due(scope, @rankings, best.choice)
    and @agenda.is_wanted(best.choice.goal)
    and @opened.has(scope.root())
    and best.bound <= @rankings.floor(scope, best.choice.goal)
    and best.bound.cost <= scope.reach
    and every choice: Choice {
      if @opened.has(choice.goal) {
        @accounts_for(scope, choice) or leads_to(best.choice, choice)
      }
    }
}

spec fn Search.can_accept(self, scope: Scope, choice: Choice) -> Bool {
  is_due(scope, @rankings, choice)
    and @agenda.is_wanted(choice.goal)
    and @rankings.has_parts(scope, choice)
    and @rankings.least(scope, choice) <= @rankings.floor(scope, choice.goal)
    and @rankings.least(scope, choice).cost <= scope.reach
}

proof fn later_scores_more(scope: Scope, rankings: Rankings, earlier: Choice, later: Choice) {
  require rankings.is_ordered(scope), leads_to(earlier, later)
  claim rankings.least(scope, earlier) <= rankings.least(scope, later)

  ranking.adds_in_order(
    ranking.own(scope, earlier),
    rankings.part_score(scope, earlier, 0),
    rankings.part_score(scope, earlier, 1),
    rankings.part_score(scope, later, 0),
    rankings.part_score(scope, later, 1),
  )
}

// A choice that's waiting will score at least as much as the next derivation of a wanted goal. So
// nothing that's wanted can score less than the best candidate.
proof fn may_raise(scope: Scope, before: Search, after: Search, raise: Raise) {
  require before.is_valid(scope), identical(raise.agenda, before.agenda)
  require identical(after.agenda, before.agenda), identical(after.opened, before.opened)
  require after.rankings.is_raised(before.rankings, raise)
  require raise.bound <= just_over(scope.reach),
    every candidate: Candidate {
      if before.agenda.is_ready(candidate) and before.agenda.is_wanted(candidate.choice.goal) {
        raise.bound <= candidate.bound
      }
    }

  claim after.is_valid(scope) and every goal: Goal {
    after.rankings.of(goal) == before.rankings.of(goal)
      and if after.agenda.is_wanted(goal) { raise.bound <= after.rankings.floor(scope, goal) }
  }

  rankings = after.rankings
  ranking.raising_keeps_order(scope, before.rankings, rankings, raise)
  stays_due(scope, before.rankings, rankings)
  prove after.has_sound_candidates(scope)
    and after.has_sound_waiters(scope)
    and after.has_sound_goals(scope)
  prove after.loses_nothing(scope, before)
  prove every choice: Choice { rankings.settles(scope, choice) } by {
    prove before.rankings.settles(scope, choice) and after.accounts_for(scope, choice)
    if after.agenda.is_wanted(choice.goal) and is_pending(after.agenda, choice) {
      bounds_pending(scope, after, raise.bound, choice)
    }
  }
}

proof fn bounds_pending(scope: Scope, search: Search, bound: Score, choice: Choice) {
  require search.rankings.is_ordered(scope),
    search.has_sound_candidates(scope),
    search.has_sound_waiters(scope)
  require search.agenda.is_wanted(choice.goal), is_pending(search.agenda, choice)
  require every goal: Goal {
    if search.agenda.is_wanted(goal) { bound <= search.rankings.floor(scope, goal) }
  }

  require every candidate: Candidate {
    if search.agenda.is_ready(candidate) and candidate.choice.goal == choice.goal {
      bound <= candidate.bound
    }
  }

  claim bound <= search.rankings.least(scope, choice)

  prove every earlier: Choice {
    if leads_to(earlier, choice) {
      search.rankings.least(scope, earlier) <= search.rankings.least(scope, choice)
    }
  } by {
    later_scores_more(scope, search.rankings, earlier, choice)
  }

  prove every goal: Goal {
    every waiter in search.agenda.waiting_for(goal) {
      bound <= search.rankings.least(scope, waiter)
    }
  }
}

proof fn stays_due(scope: Scope, before: Rankings, after: Rankings) {
  require after.follows(scope, before)
  claim every choice: Choice {
    if is_due(scope, before, choice) { is_due(scope, after, choice) }
  }
}

proof fn popping_keeps_order(scope: Scope, before: Search, after: Search, best: Candidate?) {
  require before.is_valid(scope), after.has_only_offered(before), after.agenda.is_valid()
  require if best is some(candidate) { before.agenda.is_ready(candidate) }
  require every other: Candidate {
    best == other or after.agenda.is_ready(other) == before.agenda.is_ready(other)
  }

  claim after.is_orderly(scope) and every choice: Choice {
    if before.accounts_for(scope, choice) {
      after.accounts_for(scope, choice)
        or (best is some(candidate) and leads_to(candidate.choice, choice))
    }
  }
}

proof fn offering_keeps_order(scope: Scope, before: Search, after: Search, added: Candidate) {
  require before.is_orderly(scope), after.has_only_offered(before), after.agenda.is_valid()
  require is_due(scope, before.rankings, added.choice),
    added.bound <= before.rankings.least(scope, added.choice)
  require every other: Candidate {
    after.agenda.is_ready(other)
      == (before.agenda.is_ready(other) or (other == added and added.bound.cost <= scope.reach))
  }

  claim after.is_orderly(scope) and after.takes_on(scope, before, added.choice)

  prove every later: Choice {
    if leads_to(added.choice, later) { after.accounts_for(scope, later) }
  } by {
    later_scores_more(scope, after.rankings, added.choice, later)
    prove if added.bound.cost <= scope.reach {
      after.agenda.is_ready(added) and is_pending(after.agenda, later)
    }
  }
}

proof fn opening_keeps_order(scope: Scope, before: Search, after: Search, goal: Goal) {
  require before.is_orderly(scope), is_goal(scope.problem, goal)
  require identical(after.rankings, before.rankings), identical(after.agenda, before.agenda)
  require every other: Goal {
    after.opened.has(other) == (other == goal or before.opened.has(other))
  }

  require every way: chart.Way {
    if trace.suits(scope.problem, goal, way) { before.accounts_from(scope, Choice { goal, way }) }
  }

  claim after.is_orderly(scope) and after.loses_nothing(scope, before)

  // A way's first choice leads to all its others.
  prove every choice: Choice {
    if choice.goal == goal and is_choice(scope, choice) { before.accounts_for(scope, choice) }
  }
}

proof fn waiting_keeps_order(
  scope: Scope,
  before: Search,
  after: Search,
  choice: Choice,
  subgoal: Goal,
) {
  require before.is_orderly(scope),
    is_due(scope, before.rankings, choice),
    before.rankings.lacks(scope, choice, subgoal)
  require before.opened.has(subgoal), before.rankings.of(subgoal).size <= before.found(scope).size
  require identical(after.rankings, before.rankings), identical(after.opened, before.opened)
  require after.agenda.has_queued(before.agenda, choice, subgoal)
  claim after.is_orderly(scope) and after.takes_on(scope, before, choice)

  prove after.agenda.waiting_for(subgoal).has(choice)
}

proof fn recording_keeps_order(
  scope: Scope,
  before: Search,
  after: Search,
  choice: Choice,
  is_new: Bool,
) {
  spec released = if is_new { before.agenda.waiting_for(choice.goal) } else { [] }

  require before.is_orderly(scope),
    is_due(scope, before.rankings, choice),
    identical(after.opened, before.opened)
  require before.agenda.is_wanted(choice.goal)
  require after.rankings.is_valid(scope), after.rankings.follows(scope, before.rankings)
  require every goal: Goal {
    after.rankings.of(goal).size
      == before.rankings.of(goal).size + Int(is_new and goal == choice.goal)
  }

  require if is_new {
    after.agenda.has_released(before.agenda, choice.goal)
  } else {
    identical(after.agenda, before.agenda)
  }

  claim after.is_orderly(scope) and is_due(scope, after.rankings, choice)
  claim every waiter in released { is_due(scope, after.rankings, waiter) }
  claim every other: Choice {
    if before.accounts_for(scope, other) {
      after.accounts_for(scope, other) or any waiter in released { leads_to(waiter, other) }
    }
  }

  stays_due(scope, before.rankings, after.rankings)
}

proof fn successors_are_due(scope: Scope, rankings: Rankings, choice: Choice) {
  require is_due(scope, rankings, choice), rankings.covers(scope, choice)
  claim every next: Choice {
    if is_successor(choice, scope.parts(choice.goal, choice.way).size, next) {
      is_due(scope, rankings, next)
    }
  }
}

proof fn successors_take_on(scope: Scope, search: Search, choice: Choice) {
  require search.rankings.covers(scope, choice),
    every next: Choice {
      if is_successor(choice, scope.parts(choice.goal, choice.way).size, next) {
        search.accounts_from(scope, next)
      }
    }

  claim search.accounts_from(scope, choice)

  prove every later: Choice {
    if leads_to(choice, later) { search.accounts_for(scope, later) }
  } by {
    if is_choice(scope, later) and later != choice {
      next = if later.first_index > choice.first_index {
        Choice { ..choice, first_index: choice.first_index + 1 }
      } else {
        Choice { ..choice, second_index: choice.second_index + 1 }
      }

      prove is_successor(choice, scope.parts(choice.goal, choice.way).size, next)
        and leads_to(next, later)
    }
  }
}

// Any correction has been found, with a score that's as good, or else is no better than the floor.
pub proof fn misses_none(scope: Scope, search: Search, path: [steps.Step], parse: tree.Tree) {
  spec rival = rival_proofs.rival_for(scope, path, tree.node_count(parse))

  require search.is_valid(scope),
    rival_proofs.are_steps_for(scope, scope.root(), path),
    steps.target(path) == tree.leaves(parse)
  require tree.is_parse(scope.problem.grammar().rules, :name(scope.problem.grammar().start), parse)

  claim search.floor(scope) <= rival.score or any found in search.found(scope) {
    found.reading.words == rival.words and found.score <= rival.score
  }

  rival_proofs.matches_whole(scope, search.rankings, path, parse)
}
