// What the rankings hold. Each goal has a floor, which starts at the chart's score and only rises.
// Nothing in its ranking scores more than that, and no choice that's left to try scores less.

part of rankings

// The floors of the goals that this agenda wanted rose to the bound.
pub spec data Raise { agenda: Agenda, bound: Score }

spec fn floor_after(scope: Scope, raises: [Raise], goal: Goal) -> Score {
  claim trace.score_of(scope.layers, goal) <= result

  last = raises.last() else return trace.score_of(scope.layers, goal)
  before = floor_after(scope, raises[..raises.size - 1], goal)
  if last.agenda.is_wanted(goal) and before < last.bound { last.bound } else { before }
}

pub spec fn Rankings.floor(self, scope: Scope, goal: Goal) -> Score {
  floor_after(scope, @raises, goal)
}

pub spec fn Rankings.is_new(self) -> Bool { @by_goal.is_empty() and @raises.is_empty() }

pub spec fn Rankings.is_raised(self, before: Rankings, raise: Raise) -> Bool {
  identical(@by_goal, before.by_goal) and identical(@raises, before.raises + [raise])
}

pub spec fn words_of(found: Frozen<Derivation>) -> List<Int> { found.reading.words }

pub spec fn is_choice(scope: Scope, choice: Choice) -> Bool {
  count = scope.parts(choice.goal, choice.way).size
  suits(scope.problem, choice.goal, choice.way)
    and (count > 0 or choice.first_index == 0)
    and (count > 1 or choice.second_index == 0)
}

pub spec fn part_of(scope: Scope, choice: Choice, at: Size) -> Goal? {
  try scope.parts(choice.goal, choice.way).get(at)
}

pub spec fn Rankings.lacks(self, scope: Scope, choice: Choice, goal: Goal) -> Bool {
  (part_of(scope, choice, 0) == goal and choice.first_index >= @of(goal).size)
    or (part_of(scope, choice, 1) == goal and choice.second_index >= @of(goal).size)
}

pub spec fn Rankings.has_parts(self, scope: Scope, choice: Choice) -> Bool {
  (if part_of(scope, choice, 0) is some(first) { choice.first_index < @of(first).size })
    and if part_of(scope, choice, 1) is some(second) { choice.second_index < @of(second).size }
}

pub spec fn Rankings.score_at(self, scope: Scope, goal: Goal, index: Size) -> Score {
  if index < @of(goal).size { @of(goal)[index].score } else { @floor(scope, goal) }
}

pub spec fn Rankings.part_score(self, scope: Scope, choice: Choice, at: Size) -> Score {
  if part_of(scope, choice, at) is some(part) {
    @score_at(scope, part, choice.index(at))
  } else {
    Score {}
  }
}

pub spec fn Rankings.part_words(self, scope: Scope, choice: Choice, at: Size) -> [Int] {
  part = part_of(scope, choice, at) else return []
  if choice.index(at) < @of(part).size { words_of(@of(part)[choice.index(at)]) } else { [] }
}

pub spec fn own(scope: Scope, choice: Choice) -> Score { way_score(scope, choice.goal, choice.way) }

pub spec fn way_score(scope: Scope, goal: Goal, way: chart.Way) -> Score {
  opaque

  if suits(scope.problem, goal, way) { own_score(scope.problem, goal, way) } else { impossible }
}

pub spec fn total(base: Score, first: Score, second: Score) -> Score {
  opaque

  claim base <= result and first <= result and second <= result

  base.plus(first).plus(second)
}

// The least that a choice can score, if each part that's missing scores its goal's floor.
pub spec fn Rankings.least(self, scope: Scope, choice: Choice) -> Score {
  total(own(scope, choice), @part_score(scope, choice, 0), @part_score(scope, choice, 1))
}

pub spec fn Rankings.words(self, scope: Scope, choice: Choice) -> List<Int> {
  own_words(scope.problem, scope.vocabulary, choice.goal, choice.way)
    + @part_words(scope, choice, 0)
    + @part_words(scope, choice, 1)
}

pub spec fn Rankings.has(self, goal: Goal, words: [Int], score: Score) -> Bool {
  any found in @of(goal) { words_of(found) == words and found.score <= score }
}

// There's nothing to gain by trying the choice.
pub spec fn Rankings.covers(self, scope: Scope, choice: Choice) -> Bool {
  opaque

  @has_parts(scope, choice) and @has(choice.goal, @words(scope, choice), @least(scope, choice))
}

pub spec fn is_ranking(
  scope: Scope,
  goal: Goal,
  ranking: [Frozen<Derivation>],
  floor: Score,
) -> Bool {
  every index, found in ranking {
    found.goal == goal
      and is_sound(scope.problem, scope.vocabulary, found.value)
      and found.score <= floor
      and found.score.cost <= scope.reach
      and every better in 0..index {
        ranking[better].score <= found.score and words_of(ranking[better]) != words_of(found)
      }
  }
}

pub spec fn Rankings.settles(self, scope: Scope, choice: Choice) -> Bool {
  if is_choice(scope, choice) {
    @covers(scope, choice) or @floor(scope, choice.goal) <= @least(scope, choice)
  }
}

pub spec fn Rankings.is_ordered(self, scope: Scope) -> Bool {
  every goal: Goal { is_ranking(scope, goal, @of(goal), @floor(scope, goal)) }
}

pub spec fn Rankings.is_valid(self, scope: Scope) -> Bool {
  opaque

  @is_ordered(scope) and every choice: Choice { @settles(scope, choice) }
}

// Whatever was known before is still true.
pub spec fn Rankings.follows(self, scope: Scope, before: Rankings) -> Bool {
  (every goal: Goal { before.of(goal).is_prefix_of(@of(goal)) })
    and (every choice: Choice { before.least(scope, choice) <= @least(scope, choice) })
    and every choice: Choice {
      if before.covers(scope, choice) { @covers(scope, choice) }
    }
}

pub proof fn starts_valid(scope: Scope, rankings: Rankings) {
  require rankings.is_new()
  claim rankings.is_valid(scope)

  prove every choice: Choice { rankings.settles(scope, choice) } by {
    chart_settles(scope, rankings, choice)
  }
}

proof fn chart_settles(scope: Scope, rankings: Rankings, choice: Choice) {
  require rankings.is_new()
  claim rankings.settles(scope, choice)

  if is_choice(scope, choice) {
    scopes.parts_are_alike(scope, choice.goal, choice.way)
    trace.offers_a_sum(scope.problem, scope.layers, choice.goal, choice.way)
    subgoals = trace.subgoals_by(scope.problem, choice.goal, choice.way)
    parts = scope.parts(choice.goal, choice.way)

    // Each part stands in for a stretch with the same tokens.
    if parts.size > 0 { scopes.alike_scores_no_more(scope, subgoals[0], parts[0]) }
    if parts.size > 1 { scopes.alike_scores_no_more(scope, subgoals[1], parts[1]) }
    first = if parts.size > 0 { trace.score_of(scope.layers, subgoals[0]) } else { Score {} }
    second = if parts.size > 1 { trace.score_of(scope.layers, subgoals[1]) } else { Score {} }
    adds_in_order(
      own(scope, choice),
      first,
      second,
      rankings.part_score(scope, choice, 0),
      rankings.part_score(scope, choice, 1),
    )
  }
}

pub proof fn adds_in_order(
  base: Score,
  first: Score,
  second: Score,
  high_first: Score,
  high_second: Score,
) {
  require first <= high_first, second <= high_second
  claim total(base, first, second) <= total(base, high_first, high_second)
}

proof fn growth_follows(scope: Scope, before: Rankings, after: Rankings) {
  require every goal: Goal { before.of(goal).is_prefix_of(after.of(goal)) }
  require every goal: Goal {
    every index: Size {
      before.score_at(scope, goal, index) <= after.score_at(scope, goal, index)
    }
  }

  claim after.follows(scope, before)

  prove every choice: Choice { before.least(scope, choice) <= after.least(scope, choice) }

  prove every choice: Choice {
    if before.covers(scope, choice) { after.covers(scope, choice) }
  } by {
    prove before.has_parts(scope, choice)
    prove before.least(scope, choice) == after.least(scope, choice)
  }
}

spec fn Rankings.is_made_by(self, scope: Scope, choice: Choice, found: Derivation) -> Bool {
  found.goal == choice.goal
    and is_sound(scope.problem, scope.vocabulary, found)
    and found.score == @least(scope, choice)
    and found.reading.words == @words(scope, choice)
}

// A derivation that's new scores just its goal's floor, so no choice's least score changes.
proof fn adding_keeps_order(
  scope: Scope,
  before: Rankings,
  after: Rankings,
  choice: Choice,
  found: Frozen<Derivation>,
  is_new: Bool,
) {
  require before.is_valid(scope), is_choice(scope, choice), before.has_parts(scope, choice)
  require before.is_made_by(scope, choice, found.value),
    found.score <= before.floor(scope, choice.goal)
  require found.score.cost <= scope.reach
  require is_new == every known in before.of(choice.goal) { words_of(known) != words_of(found) }
  require identical(after.raises, before.raises),
    every goal: Goal {
      after.of(goal)
        == if is_new and goal == choice.goal { before.of(goal) + [found] } else { before.of(goal) }
    }

  claim after.is_valid(scope) and after.follows(scope, before) and after.covers(scope, choice)

  prove before.settles(scope, choice)
  prove is_ranking(scope, choice.goal, before.of(choice.goal), before.floor(scope, choice.goal))
  prove if is_new {
    found.score == before.floor(scope, choice.goal)
  } else {
    before.covers(scope, choice)
  }

  growth_follows(scope, before, after)
  prove after.is_ordered(scope)
  prove before.least(scope, choice) == after.least(scope, choice)
  prove before.words(scope, choice) == after.words(scope, choice)
  prove every other: Choice { after.settles(scope, other) }
}

pub proof fn raising_keeps_order(scope: Scope, before: Rankings, after: Rankings, raise: Raise) {
  require before.is_valid(scope), after.is_raised(before, raise)
  claim after.is_ordered(scope) and after.follows(scope, before)
  claim every goal: Goal {
    after.of(goal) == before.of(goal)
      and after.floor(scope, goal)
        == if raise.agenda.is_wanted(goal) and before.floor(scope, goal) < raise.bound {
          raise.bound
        } else {
          before.floor(scope, goal)
        }
  }

  growth_follows(scope, before, after)
}
