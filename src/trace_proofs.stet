// Why a traced piece is a real correction, with no higher a score than the chart's.

part of trace

spec fn score_of(layers: [Layer], goal: Goal) -> Int {
  claim result >= 0

  chart.score_in(layers.get(goal.size) else [], goal.row, goal.start)
}

spec fn way_of(layers: [Layer], goal: Goal) -> chart.Way? {
  line = try (try layers.get(goal.size)).get(goal.row)
  try line.ways.get(goal.start)
}

spec fn is_in_reach(problem: Problem, layers: [Layer], goal: Goal) -> Bool {
  goal.row < problem.grammar.rows.size
    and goal.start + goal.size <= problem.input.size
    and score_of(layers, goal) < problem.too_high
}

spec fn meets(problem: Problem, layers: [Layer], goal: Goal, piece: Piece) -> Bool {
  is_in_reach(problem, layers, goal)
    and are_parses(problem.grammar.rules, problem.grammar.phrases[goal.row], piece.trees)
    and source(piece.steps) == problem.input[goal.start..goal.start + goal.size]
    and target(piece.steps) == all_leaves(piece.trees)
    and fixed_in(target(piece.steps)) == fixed_in(source(piece.steps))
    and chart.total_score(problem, piece.steps) <= score_of(layers, goal)
}

spec fn is_goal(goal: Goal, row: Int, start: Int, size: Int) -> Bool {
  goal.row == row and goal.start == start and goal.size == size
}

spec fn are_subgoals(problem: Problem, layers: [Layer], goal: Goal, subgoals: [Goal]) -> Bool {
  Goal { row, start, size } = goal
  shape = problem.grammar.rows.get(row) else return false
  way = way_of(layers, goal) else return false
  match (shape, way) {
    (_, :delete_first) => subgoals is [rest] and is_goal(rest, row, start + 1, size - 1)
    (_, :delete_last) => subgoals is [rest] and is_goal(rest, row, start, size - 1)
    (_, :rule(rule)) => subgoals is [body]
      and rule < problem.grammar.body_rows.size
      and is_goal(body, problem.grammar.body_rows[rule], start, size)
    (:pair(left, right), :split(left_size)) => subgoals is [first, second]
      and is_goal(first, left, start, left_size)
      and is_goal(second, right, start + left_size, size - left_size)
    else => subgoals.is_empty()
  }
}

// The goal's way offers no more than its score.
spec fn is_backed(problem: Problem, layers: [Layer], goal: Goal) -> Bool {
  way = way_of(layers, goal) else return false
  Goal { row, start, size } = goal
  chart.earlier_offer(problem, layers[..size], row, start, way) <= score_of(layers, goal)
    or chart.same_offer(problem, layers[..size], layers[size], row, start, way)
      <= score_of(layers, goal)
}

spec fn is_sound(problem: Problem, layers: [Layer], frame: Frame) -> Bool {
  is_in_reach(problem, layers, frame.goal)
    and is_backed(problem, layers, frame.goal)
    and are_subgoals(problem, layers, frame.goal, frame.subgoals)
    and (every subgoal in frame.subgoals { is_in_reach(problem, layers, subgoal) })
    and frame.pieces.size <= frame.subgoals.size
    and every at, piece in frame.pieces { meets(problem, layers, frame.subgoals[at], piece) }
}

spec fn are_sound(problem: Problem, layers: [Layer], parents: [Frame]) -> Bool {
  every parent in parents {
    is_sound(problem, layers, parent) and parent.pieces.size < parent.subgoals.size
  }
}

// The goal that the innermost parent is waiting for.
spec fn awaited(whole: Goal, parents: [Frame]) -> Goal {
  parent = parents.last() else return whole
  parent.subgoals.get(parent.pieces.size) else whole
}

spec fn are_nested(whole: Goal, parents: [Frame]) -> Bool {
  every depth, parent in parents { parent.goal == awaited(whole, parents[..depth]) }
}
