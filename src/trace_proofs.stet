// Why the trace builds the chosen correction, and comes to an end.

part of trace

spec fn is_chosen(problem: Problem, layers: [Layer], goal: Goal, piece: Piece) -> Bool {
  piece.steps.items() == chosen(problem, layers, goal).steps
    and piece.trees == chosen(problem, layers, goal).trees
}

spec fn is_sound(problem: Problem, layers: [Layer], frame: Frame) -> Bool {
  is_within_limit(problem, layers, frame.goal)
    and frame.subgoals == subgoals_for(problem, layers, frame.goal)
    and (every subgoal in frame.subgoals { is_within_limit(problem, layers, subgoal) })
    and frame.pieces.size <= frame.subgoals.size
    and every at, piece in frame.pieces { is_chosen(problem, layers, frame.subgoals[at], piece) }
}

spec fn are_sound(problem: Problem, layers: [Layer], parents: [Frame]) -> Bool {
  every parent in parents {
    is_sound(problem, layers, parent) and parent.pieces.size < parent.subgoals.size
  }
}

// The goal that the innermost parent is waiting for.
spec fn awaited(whole: Goal, parents: [Frame]) -> Goal {
  parent = parents.last() else return whole
  parent.subgoals.get(parent.pieces.size) else whole
}

spec fn are_nested(whole: Goal, parents: [Frame]) -> Bool {
  every depth, parent in parents { parent.goal == awaited(whole, parents[..depth]) }
}

// The subgoals that the parents will open after the ones that they're waiting for.
spec fn postponed(parents: [Frame]) -> [Goal] {
  parents.flat_map(parent => parent.subgoals[min(parent.pieces.size + 1, parent.subgoals.size)..])
}

// The subgoals that are yet to be opened.
spec fn agenda(parents: [Frame], frame: Frame) -> [Goal] {
  postponed(parents) + frame.subgoals[min(frame.pieces.size, frame.subgoals.size)..]
}

// How many goals are opened to meet this one.
spec fn goal_count(problem: Problem, layers: [Layer], goal: Goal) -> Int {
  decreases (goal.size, score_of(layers, goal).measure(), turn_of(layers, goal))
  claim result >= 1

  subgoals = subgoals_for(problem, layers, goal)
  first = if subgoals.size > 0 and is_below(layers, subgoals[0], goal) {
    goal_count(problem, layers, subgoals[0])
  } else {
    0
  }

  second = if subgoals.size > 1 and is_below(layers, subgoals[1], goal) {
    goal_count(problem, layers, subgoals[1])
  } else {
    0
  }

  1 + first + second
}

spec fn goals_for(problem: Problem, layers: [Layer], goals: [Goal]) -> Int {
  claim result >= 0

  goals.sum(goal => goal_count(problem, layers, goal))
}

// A score tells whether the tree is too large, even if it has stopped counting. An input is never
// long enough for countless edits, so nearly all of those have to add a leaf.
proof fn counts_nodes(problem: Problem, layers: [Layer], goal: Goal, max_nodes: NodeLimit) {
  spec draft = chosen(problem, layers, goal)

  require is_traceable(problem, layers), is_within_limit(problem, layers, goal)

  claim (score_of(layers, goal).nodes > max_nodes) == (all_nodes(draft.trees) > max_nodes)

  chosen_fits(problem, layers, goal)
  chosen_has_score(problem, layers, goal)
  steps.edits_have_tokens(draft.steps)
  tree.leaves_are_nodes(draft.trees)
}
