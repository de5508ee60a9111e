// Where each of a chart's ways leads: the goals that it leaves to be met, and the step that it
// takes itself.

part trace_proofs

import ./chart { Layer, Problem, Way }
import ./score { Score, impossible, one_node, total_score }
import ./steps { Step, adds_as_spelled, fixed_in, source, target }
import ./tree { Tree, all_leaves, all_nodes, are_parses, is_parse, leaves }

// A row and a stretch of the input that it has to derive.
pub data Goal { row: Size, start: Size, size: Size }

// The goal for the whole input.
pub fn root_of(problem: Problem) -> Goal {
  Goal { row: problem.grammar().start_row, start: 0, size: problem.input.size }
}

pub fn subgoals_of(problem: Problem, goal: Goal, way: Way) -> List<Goal> {
  proved require suits(problem, goal, way)
  claim result == subgoals_by(problem, goal, way)

  Goal { row, start, size } = goal
  match (problem.grammar().rows[row], way) {
    (_, :delete_first) => [Goal { row, start: start + 1, size: size - 1 }]
    (_, :delete_last) => [Goal { row, start, size: size - 1 }]
    (_, :rule(rule)) => [Goal { row: problem.grammar().body_rows[rule], start, size }]
    (:pair(left, right), :split(left_size)) => [
      Goal { row: left, start, size: left_size },
      Goal { row: right, start: start + left_size, size: size - left_size },
    ]
    else => []
  }
}

// The step that a way takes itself, rather than leaving it to its subgoals.
pub fn own_step(problem: Problem, goal: Goal, way: Way) -> Step? {
  proved require suits(problem, goal, way)

  match (problem.grammar().rows[goal.row], way) {
    (:token(kind), :from_empty) => problem.insertion(kind)
    (:token(kind), :from_token) => problem.step_to(kind, problem.input[goal.start])
    (_, :delete_first) => :delete(problem.input[goal.start])
    (_, :delete_last) => :delete(problem.input[goal.start + goal.size - 1])
    else => none
  }
}

// What a way adds to the scores of its subgoals.
pub fn own_score(problem: Problem, goal: Goal, way: Way) -> Score {
  proved require suits(problem, goal, way)

  if not problem.allows(goal.row, goal.start, goal.size, way) { return impossible }
  if way is :rule(_) { return one_node }
  if own_step(problem, goal, way) is some(step) { problem.score(step) } else { Score {} }
}
