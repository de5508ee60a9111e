// Why a search comes to an end. Each attempt opens a goal, or lengthens a ranking that's no longer
// than the whole input's, or else leaves less work on the agenda.

part of search

spec fn work_of(choices: [Choice]) -> Int { choices.sum(choice => choice.work()) }

spec fn Search.progress(self, goal: Goal) -> Int {
  @rankings.of(goal).size + Int(@opened.has(goal))
}

spec fn Search.is_as_far_as(self, before: Search) -> Bool {
  every goal: Goal {
    before.rankings.of(goal).is_prefix_of(@rankings.of(goal))
      and if before.opened.has(goal) { @opened.has(goal) }
  }
}

spec fn Search.is_further_than(self, before: Search) -> Bool {
  any goal: Goal { @progress(goal) > before.progress(goal) }
}

// Only a wanted goal's ranking has grown, and only by one.
spec fn Search.is_a_step_from(self, before: Search) -> Bool {
  @is_as_far_as(before) and every goal: Goal {
    @rankings.of(goal).size <= before.rankings.of(goal).size + Int(before.agenda.is_wanted(goal))
  }
}

spec fn all_goals(scope: Scope) -> [Goal] {
  opaque

  range_list(0, scope.problem.grammar().rows.size).flat_map(row => goals_of(scope, row))
}

spec fn goals_of(scope: Scope, row: Int) -> [Goal] {
  range_list(0, scope.problem.input.size + 1).flat_map(start => goals_at(scope, row, start))
}

spec fn goals_at(scope: Scope, row: Int, start: Int) -> [Goal] {
  range_list(0, scope.problem.input.size + 1).map(size => Goal {
    row: Size.of(row) else 0,
    start: Size.of(start) else 0,
    size: Size.of(size) else 0,
  })
}

proof fn lists_goal(scope: Scope, goal: Goal) {
  require is_goal(scope.problem, goal)
  claim all_goals(scope).has(goal)

  prove goals_at(scope, goal.row, goal.start)[goal.size] == goal
  prove range_list(0, scope.problem.input.size + 1)[goal.start] == goal.start
  prove goals_of(scope, goal.row).has(goal)
  prove range_list(0, scope.problem.grammar().rows.size)[goal.row] == goal.row
}

// How much progress can be made while the whole input has this many derivations.
spec fn Search.room(self, scope: Scope, count: Int) -> Int {
  opaque

  claim result >= 0

  @room_in(all_goals(scope), count)
}

spec fn Search.room_in(self, goals: [Goal], count: Int) -> Int {
  goals.sum(goal => max(count + 2 - @progress(goal), 0))
}

proof fn uses_up_room(scope: Scope, before: Search, after: Search) {
  spec count = before.found(scope).size

  require before.has_sound_goals(scope), after.has_sound_goals(scope), after.is_a_step_from(before)

  claim after.room(scope, count) <= before.room(scope, count)
  claim if after.is_further_than(before) { after.room(scope, count) < before.room(scope, count) }

  uses_up_room_in(before, after, all_goals(scope), count, scope.root())
  prove every goal: Goal {
    if after.progress(goal) > before.progress(goal) {
      after.room(scope, count) < before.room(scope, count)
    }
  } by {
    lists_goal(scope, goal)
  }
}

proof fn uses_up_room_in(before: Search, after: Search, goals: [Goal], count: Int, goal: Goal) {
  require every other: Goal { before.progress(other) <= after.progress(other) }
  claim after.room_in(goals, count) <= before.room_in(goals, count)
  claim if goals.has(goal) and before.progress(goal) < min(after.progress(goal), count + 2) {
    after.room_in(goals, count) < before.room_in(goals, count)
  }

  if goals.size > 0 {
    uses_up_room_in(before, after, goals[..goals.size - 1], count, goal)
  }
}

// The choices that lead to this one gave its goal a different reading for each lower index. So a
// goal never waits for a ranking that's longer than its own.
proof fn stays_behind(scope: Scope, rankings: Rankings, choice: Choice) {
  require rankings.is_valid(scope), is_due(scope, rankings, choice)
  claim max(choice.first_index, choice.second_index) <= rankings.of(choice.goal).size

  index_stays_behind(scope, rankings, choice, 0)
  index_stays_behind(scope, rankings, choice, 1)
}

// The choice that leads to this one, with a lower index for one of its parts.
spec fn lowered(choice: Choice, at: Size, index: Int) -> Choice {
  lower = Size.of(index) else 0
  if at == 0 {
    Choice { ..choice, first_index: lower, second_index: 0 }
  } else {
    Choice { ..choice, second_index: lower }
  }
}

spec fn lowered_words(
  scope: Scope,
  rankings: Rankings,
  choice: Choice,
  at: Size,
  index: Int,
) -> List<Int> {
  opaque

  rankings.words(scope, lowered(choice, at, index))
}

proof fn index_stays_behind(scope: Scope, rankings: Rankings, choice: Choice, at: Size) {
  require rankings.is_valid(scope), is_due(scope, rankings, choice), at <= 1
  claim choice.index(at) <= rankings.of(choice.goal).size

  indexes = range_list(0, choice.index(at))
  known = rankings.of(choice.goal).map(found => ranking.words_of(found))
  prove every index in indexes { known.has(lowered_words(scope, rankings, choice, at, index)) } by {
    prove rankings.covers(scope, lowered(choice, at, index))
  }

  prove every index in 0..choice.index(at) {
    every lower in 0..index {
      lowered_words(scope, rankings, choice, at, lower)
        != lowered_words(scope, rankings, choice, at, index)
    }
  } by {
    indexes_read_apart(scope, rankings, choice, at, lower, index)
  }

  pigeonhole(indexes, index => lowered_words(scope, rankings, choice, at, index), known)
}

proof fn indexes_read_apart(
  scope: Scope,
  rankings: Rankings,
  choice: Choice,
  at: Size,
  lower: Int,
  higher: Int,
) {
  require rankings.is_valid(scope),
    is_due(scope, rankings, choice),
    at <= 1,
    0 <= lower < higher < choice.index(at)
  claim lowered_words(scope, rankings, choice, at, lower)
    != lowered_words(scope, rankings, choice, at, higher)

  high = lowered(choice, at, higher)
  prove rankings.has_parts(scope, high) and rankings.is_ordered(scope)
}
