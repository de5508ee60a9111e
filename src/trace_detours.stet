// Why the chosen tree isn't padded out by a cycle of rules. The ways never lead back to a goal, so
// a rule only comes up again inside itself for a shorter stretch. If it has the same leaves there,
// then a token was deleted on the way.

part of trace

pub proof fn best_has_few_detours(problem: Problem, layers: [Layer]) {
  spec best = best_draft(problem, layers)

  require is_traceable(problem, layers), chart.best_score(problem, layers) < problem.too_high

  claim every root in best.trees { tree.has_detours_within(root, deletion_count(best.steps)) }

  whole = Goal { row: problem.grammar.start_row, start: 0, size: problem.input.size }
  most = deletion_count(best.steps) + 1
  prove every rule: Size {
    every size: Size { all_nest_within(best.trees, rule, size, most) }
  } by {
    limits_nesting(problem, layers, whole, rule, size, most)
  }
}

spec fn all_nest_within(trees: [Tree], rule: Int, size: Int, most: Int) -> Bool {
  every root in trees { nests_within(root, rule, size, most) }
}

// Whether the goal's subgoals could still reach the rule's body, for the same stretch.
spec fn may_use(problem: Problem, layers: [Layer], goal: Goal, rule: Int) -> Bool {
  row = problem.grammar.body_rows.get(rule) else return false
  is_below(layers, Goal { ..goal, row }, goal)
}

// The most nodes on a branch of the goal's trees that can use this rule and have this many leaves.
spec fn nesting_bound(problem: Problem, layers: [Layer], goal: Goal, rule: Int, size: Int) -> Int {
  draft = chosen(problem, layers, goal)
  leaf_count = target(draft.steps).size
  if leaf_count < size { return 0 }
  deletion_count(draft.steps)
    + if leaf_count > size or may_use(problem, layers, goal, rule) { 1 } else { 0 }
}

spec fn uses_rule(problem: Problem, layers: [Layer], goal: Goal, rule: Int, size: Int) -> Bool {
  way_of(layers, goal) is some(:rule(used))
    and used == rule
    and target(chosen(problem, layers, goal).steps).size == size
}

proof fn bound_falls(problem: Problem, layers: [Layer], goal: Goal, rule: Int, size: Int) {
  require is_traceable(problem, layers), is_in_reach(problem, layers, goal)
  claim every subgoal in subgoals_for(problem, layers, goal) {
    nesting_bound(problem, layers, subgoal, rule, size)
        + (if uses_rule(problem, layers, goal, rule, size) { 1 } else { 0 })
      <= nesting_bound(problem, layers, goal, rule, size)
  }

  leads_down(problem, layers, goal)
  subgoals = subgoals_for(problem, layers, goal)
  if subgoals.size > 0 { chosen_fits(problem, layers, subgoals[0]) }
  if subgoals.size > 1 {
    chosen_fits(problem, layers, subgoals[1])
    first = chosen(problem, layers, subgoals[0])
    second = chosen(problem, layers, subgoals[1])
    joins(first, second)
    steps.edits_have_tokens(first.steps)
    steps.edits_have_tokens(second.steps)
  }
}

proof fn limits_nesting(
  problem: Problem,
  layers: [Layer],
  goal: Goal,
  rule: Int,
  size: Int,
  most: Int,
) {
  require is_traceable(problem, layers), is_in_reach(problem, layers, goal)
  require most >= nesting_bound(problem, layers, goal, rule, size)
  decreases (goal.size, score_of(layers, goal).rank(), turn_of(layers, goal))
  claim all_nest_within(chosen(problem, layers, goal).trees, rule, size, most)

  leads_down(problem, layers, goal)
  chosen_fits(problem, layers, goal)
  bound_falls(problem, layers, goal, rule, size)
  subgoals = subgoals_for(problem, layers, goal)
  left = if uses_rule(problem, layers, goal, rule, size) { most - 1 } else { most }
  if subgoals.size > 0 {
    limits_nesting(problem, layers, subgoals[0], rule, size, left)
  }

  if subgoals.size > 1 {
    limits_nesting(problem, layers, subgoals[1], rule, size, left)
  }
}
