// The correction that a filled chart stands for, and why it's a real one, with the chart's score.
// It's defined even if it's far too large to build.

part of trace

// A piece of any size.
pub spec data Draft { steps: List<Step>, trees: List<Tree> }

pub spec fn score_of(layers: [Layer], goal: Goal) -> Score {
  chart.score_in(layers.get(goal.size) else [], goal.row, goal.start)
}

pub spec fn turn_of(layers: [Layer], goal: Goal) -> Int {
  claim result >= 0

  chart.turn_in(layers.get(goal.size) else [], goal.row, goal.start)
}

pub spec fn way_of(layers: [Layer], goal: Goal) -> Way {
  line = (layers.get(goal.size) else []).get(goal.row) else return :from_empty
  line.ways.get(goal.start) else :from_empty
}

// The chart meets the goal within the caller's `max_cost`.
pub spec fn is_within_limit(problem: Problem, layers: [Layer], goal: Goal) -> Bool {
  goal.row < problem.grammar().rows.size
    and goal.start + goal.size <= problem.input.size
    and score_of(layers, goal) < problem.too_high
}

pub spec fn is_below(layers: [Layer], goal: Goal, other: Goal) -> Bool {
  (goal.size, score_of(layers, goal), turn_of(layers, goal))
    < (other.size, score_of(layers, other), turn_of(layers, other))
}

// The way is one that the goal's row has for a stretch of that size.
pub spec fn suits(problem: Problem, goal: Goal, way: Way) -> Bool {
  shape = problem.grammar().rows.get(goal.row) else return false
  goal.start + goal.size <= problem.input.size and match (shape, way) {
    (:nothing | :token(_), :from_empty) => goal.size == 0
    (:token(_), :from_token) => goal.size == 1
    (:nothing | :token(_), :delete_first | :delete_last) => goal.size > 0
    (:pair(_, _), :split(left_size)) => left_size <= goal.size
    (:name(_, rules), :rule(rule)) => rules.has(rule)
    (:name(_, _), :delete_last) => goal.size > 0 and problem.grammar().roles.get(goal.row) == :whole
    else => false
  }
}

pub spec fn subgoals_for(problem: Problem, layers: [Layer], goal: Goal) -> [Goal] {
  subgoals_by(problem, goal, way_of(layers, goal))
}

pub spec fn subgoals_by(problem: Problem, goal: Goal, way: Way) -> [Goal] {
  claim result.size <= 2

  Goal { row, start, size } = goal
  shape = problem.grammar().rows.get(row) else return []
  if start + size > problem.input.size { return [] }
  match (shape, way) {
    (_, :delete_first) if size > 0 => [Goal { row, start: start + 1, size: size - 1 }]
    (_, :delete_last) if size > 0 => [Goal { row, start, size: size - 1 }]
    (_, :rule(rule)) if rule < problem.grammar().body_rows.size => [
      Goal { row: problem.grammar().body_rows[rule], start, size },
    ]
    (:pair(left, right), :split(left_size)) if left_size <= size => [
      Goal { row: left, start, size: left_size },
      Goal { row: right, start: start + left_size, size: size - left_size },
    ]
    else => []
  }
}

pub spec fn no_draft() -> Draft { Draft { steps: [], trees: [] } }

pub spec fn draft_of(step: Step) -> Draft {
  if step is :keep(token) | :insert(token) | :replace(_, token) {
    Draft { steps: [step], trees: [Tree.leaf(token)] }
  } else {
    Draft { steps: [step], trees: [] }
  }
}

pub spec fn Draft.then(self, next: Draft) -> Draft {
  Draft { steps: @steps + next.steps, trees: @trees + next.trees }
}

// A goal's draft, given those of its subgoals.
pub spec fn built(problem: Problem, goal: Goal, way: Way, first: Draft, second: Draft) -> Draft {
  Goal { row, start, size } = goal
  shape = problem.grammar().rows.get(row) else return no_draft()
  if start + size > problem.input.size { return no_draft() }
  match (shape, way) {
    (:token(kind), :from_empty) => draft_of(problem.insertion(kind))
    (:token(kind), :from_token) if size > 0 => draft_of(problem.step_to(kind, problem.input[start]))
    (_, :delete_first) if size > 0 => draft_of(:delete(problem.input[start])).then(first)
    (_, :delete_last) if size > 0 => first.then(draft_of(:delete(problem.input[start + size - 1])))
    (:pair(_, _), :split(_)) => first.then(second)
    (:name(name, _), :rule(rule))
      if rule < problem.grammar().rules.size
        and first.trees.size == problem.grammar().rules[rule].body.size => Draft {
          steps: first.steps,
          trees: [Tree.node(name, rule, first.trees)],
        }
    else => no_draft()
  }
}

pub spec fn chosen(problem: Problem, layers: [Layer], goal: Goal) -> Draft {
  decreases (goal.size, score_of(layers, goal).measure(), turn_of(layers, goal))

  subgoals = subgoals_for(problem, layers, goal)
  first = if subgoals.size > 0 and is_below(layers, subgoals[0], goal) {
    chosen(problem, layers, subgoals[0])
  } else {
    no_draft()
  }

  second = if subgoals.size > 1 and is_below(layers, subgoals[1], goal) {
    chosen(problem, layers, subgoals[1])
  } else {
    no_draft()
  }

  built(problem, goal, way_of(layers, goal), first, second)
}

spec fn chosen_for(problem: Problem, layers: [Layer], subgoals: [Goal], at: Int) -> Draft {
  if subgoals.get(at) is some(subgoal) { chosen(problem, layers, subgoal) } else { no_draft() }
}

// What a way offers the goal.
pub spec fn offer_of(problem: Problem, layers: [Layer], goal: Goal, way: Way) -> Score {
  Goal { row, start, size } = goal
  earlier = chart.earlier_offer(problem, layers[..size], row, start, way)
  same = chart.same_offer(problem, layers[..size], layers[size], row, start, way)
  if earlier < same { earlier } else { same }
}

pub spec fn is_backed(problem: Problem, layers: [Layer], goal: Goal) -> Bool {
  score_of(layers, goal) == offer_of(problem, layers, goal, way_of(layers, goal))
}

pub spec fn part_score(problem: Problem, layers: [Layer], goal: Goal, way: Way, at: Size) -> Score {
  if subgoals_by(problem, goal, way).get(at) is some(part) {
    score_of(layers, part)
  } else {
    Score {}
  }
}

pub proof fn offers_a_sum(problem: Problem, layers: [Layer], goal: Goal, way: Way) {
  require chart.is_filled(problem, layers), suits(problem, goal, way)
  claim score_of(layers, goal) <= offer_of(problem, layers, goal, way)
  claim offer_of(problem, layers, goal, way)
      == own_score(problem, goal, way)
        .plus(part_score(problem, layers, goal, way, 0))
        .plus(part_score(problem, layers, goal, way, 1)) by {
    cases way
  }
}

pub spec fn is_traceable(problem: Problem, layers: [Layer]) -> Bool {
  chart.is_filled(problem, layers) and chart.have_no_cycle(problem, layers)
}

pub proof fn leads_down(problem: Problem, layers: [Layer], goal: Goal) {
  require is_traceable(problem, layers), is_within_limit(problem, layers, goal)
  claim is_backed(problem, layers, goal)
  claim suits(problem, goal, way_of(layers, goal))
  claim every subgoal in subgoals_for(problem, layers, goal) {
    is_within_limit(problem, layers, subgoal) and is_below(layers, subgoal, goal)
  }
}

// The draft corrects the goal's stretch to fit its phrase.
pub spec fn fits(problem: Problem, goal: Goal, draft: Draft) -> Bool {
  goal.row < problem.grammar().rows.size
    and goal.start + goal.size <= problem.input.size
    and are_parses(problem.grammar().rules, problem.grammar().phrases[goal.row], draft.trees)
    and source(draft.steps) == problem.input[goal.start..goal.start + goal.size]
    and target(draft.steps) == all_leaves(draft.trees)
    and fixed_in(target(draft.steps)) == fixed_in(source(draft.steps))
    and adds_as_spelled(problem.spellings, draft.steps)
    and steps.changes_kinds(draft.steps)
}

proof fn joins(first: Draft, second: Draft) {
  spec both = first.then(second)

  claim source(both.steps) == source(first.steps) + source(second.steps)
  claim target(both.steps) == target(first.steps) + target(second.steps)
  claim all_leaves(both.trees) == all_leaves(first.trees) + all_leaves(second.trees)
  claim fixed_in(source(both.steps))
    == fixed_in(source(first.steps)) + fixed_in(source(second.steps))
  claim fixed_in(target(both.steps))
    == fixed_in(target(first.steps)) + fixed_in(target(second.steps))
}

pub proof fn built_fits(problem: Problem, goal: Goal, way: Way, first: Draft, second: Draft) {
  spec subgoals = subgoals_by(problem, goal, way)

  require suits(problem, goal, way), own_score(problem, goal, way) < impossible
  require if subgoals.size > 0 { fits(problem, subgoals[0], first) }
  require if subgoals.size > 1 { fits(problem, subgoals[1], second) }

  claim fits(problem, goal, built(problem, goal, way, first, second))

  match way {
    :delete_first => joins(draft_of(:delete(problem.input[goal.start])), first)
    :delete_last => joins(first, draft_of(:delete(problem.input[goal.start + goal.size - 1])))
    :split(_) => joins(first, second)
    else => {}
  }
}

pub proof fn chosen_fits(problem: Problem, layers: [Layer], goal: Goal) {
  require is_traceable(problem, layers), is_within_limit(problem, layers, goal)
  decreases (goal.size, score_of(layers, goal).measure(), turn_of(layers, goal))
  claim fits(problem, goal, chosen(problem, layers, goal))

  leads_down(problem, layers, goal)
  subgoals = subgoals_for(problem, layers, goal)
  if subgoals.size > 0 { chosen_fits(problem, layers, subgoals[0]) }
  if subgoals.size > 1 { chosen_fits(problem, layers, subgoals[1]) }
  built_fits(
    problem,
    goal,
    way_of(layers, goal),
    chosen_for(problem, layers, subgoals, 0),
    chosen_for(problem, layers, subgoals, 1),
  )
}

pub spec fn Draft.score(self, problem: Problem) -> Score {
  total_score(problem.costs, @steps, all_nodes(@trees))
}

proof fn scores_add_up(problem: Problem, first: Draft, second: Draft) {
  claim first.then(second).score(problem) == first.score(problem).plus(second.score(problem))
}

// The drafts fit the way's subgoals, and are empty where it has none.
pub spec fn are_parts(problem: Problem, goal: Goal, way: Way, first: Draft, second: Draft) -> Bool {
  subgoals = subgoals_by(problem, goal, way)
  (if subgoals.size > 0 { fits(problem, subgoals[0], first) } else { first == no_draft() })
    and (subgoals.size > 1 or second == no_draft())
}

pub proof fn built_has_score(problem: Problem, goal: Goal, way: Way, first: Draft, second: Draft) {
  require suits(problem, goal, way), are_parts(problem, goal, way, first, second)
  require own_score(problem, goal, way) < impossible
  claim built(problem, goal, way, first, second).score(problem)
      == own_score(problem, goal, way).plus(first.score(problem)).plus(second.score(problem)) by {
    cases way
  }

  prove problem.allows(goal.row, goal.start, goal.size, way)

  match way {
    :delete_first => scores_add_up(problem, draft_of(:delete(problem.input[goal.start])), first)
    :delete_last =>
      scores_add_up(problem, first, draft_of(:delete(problem.input[goal.start + goal.size - 1])))
    :split(_) => scores_add_up(problem, first, second)
    else => {}
  }
}

pub proof fn chosen_has_score(problem: Problem, layers: [Layer], goal: Goal) {
  require is_traceable(problem, layers), is_within_limit(problem, layers, goal)
  decreases (goal.size, score_of(layers, goal).measure(), turn_of(layers, goal))
  claim score_of(layers, goal) == chosen(problem, layers, goal).score(problem)

  leads_down(problem, layers, goal)
  subgoals = subgoals_for(problem, layers, goal)
  if subgoals.size > 0 {
    chosen_has_score(problem, layers, subgoals[0])
    chosen_fits(problem, layers, subgoals[0])
  }

  if subgoals.size > 1 { chosen_has_score(problem, layers, subgoals[1]) }
  offers_a_sum(problem, layers, goal, way_of(layers, goal))
  built_has_score(
    problem,
    goal,
    way_of(layers, goal),
    chosen_for(problem, layers, subgoals, 0),
    chosen_for(problem, layers, subgoals, 1),
  )
}

// The chosen correction of the whole input.
pub spec fn best_draft(problem: Problem, layers: [Layer]) -> Draft {
  chosen(problem, layers, root_of(problem))
}

pub proof fn best_is_correction(problem: Problem, layers: [Layer]) {
  spec best = best_draft(problem, layers)

  require is_traceable(problem, layers), chart.best_score(problem, layers) < problem.too_high

  claim best.trees.size == 1
    and is_parse(problem.grammar().rules, :name(problem.grammar().start), best.trees[0])
  claim source(best.steps) == problem.input and target(best.steps) == leaves(best.trees[0])
  claim fixed_in(target(best.steps)) == fixed_in(problem.input)
    and adds_as_spelled(problem.spellings, best.steps)
  claim chart.best_score(problem, layers) == best.score(problem) and steps.changes_kinds(best.steps)

  chosen_fits(problem, layers, root_of(problem))
  chosen_has_score(problem, layers, root_of(problem))
}
