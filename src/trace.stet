// Follows the ways in a filled chart, to build the correction that a score stands for.

part trace_choice, trace_proofs

import ./chart { Layer, Problem, Way }
import ./score { Score, impossible, one_node, total_score }
import ./steps { Step, adds_as_spelled, fixed_in, source, target }
import ./tree { Tree, all_leaves, all_nodes, are_parses, is_parse, leaves }

// The most nodes that a tree may have.
pub type NodeLimit = Int where it >= 0

// A few rules can make a tree of any size, even for no input, by each using the next one twice.
pub data TooLarge { max_nodes: NodeLimit }

TooLarge is Shown {
  fn text(self) -> Text {
    "the parse tree would have more than max_nodes ({@max_nodes}) nodes"
  }
}

// A row and a stretch of the input that it has to derive.
pub data Goal { row: Size, start: Size, size: Size }

// The goal for the whole input.
pub fn root_of(problem: Problem) -> Goal {
  Goal { row: problem.grammar().start_row, start: 0, size: problem.input.size }
}

// How a goal is met: the steps that correct its stretch, and a tree for each symbol of its phrase.
pub data Piece { steps: Deque<Step>, trees: List<Tree> }

// A goal that's under way, with the pieces for the first of its subgoals.
type Frame { goal: Goal, subgoals: List<Goal>, pieces: List<Piece> }

// Returns the piece for the whole input, or none if it's over the limit.
pub fn best_piece(problem: Problem, layers: [Layer], max_nodes: NodeLimit) -> Piece?
    fails TooLarge {
  spec best = best_draft(problem, layers)
  spec is_over_limit = chart.best_score(problem, layers) >= problem.too_high

  proved require is_traceable(problem, layers)
  claim terminates
  claim fails == (not is_over_limit and all_nodes(best.trees) > max_nodes)
  claim if succeeds { (result is none) == is_over_limit }
  claim if succeeds and result is some(piece) {
    piece.steps.items() == best.steps and piece.trees == best.trees
  }

  whole = root_of(problem)
  best_score = layers[whole.size][whole.row].scores[0]
  if best_score >= problem.too_high { return none }
  proof counts_nodes(problem, layers, whole, max_nodes)
  if best_score.nodes > max_nodes { fail TooLarge { max_nodes } }

  // A tree can be deeper than the call stack, so this keeps its own.
  var parents = List<Frame>()
  var frame = open(problem, layers, whole)
  loop {
    invariant is_sound(problem, layers, frame) and are_sound(problem, layers, parents)
    invariant frame.goal == awaited(whole, parents) and are_nested(whole, parents)
    decreases (goals_for(problem, layers, agenda(parents, frame)), parents.size)

    spec before = agenda(parents, frame)
    if frame.subgoals.get(frame.pieces.size) is some(next) {
      spec rest = postponed(parents) + frame.subgoals[frame.pieces.size + 1..]
      prove goals_for(problem, layers, before)
        == goals_for(problem, layers, rest) + goal_count(problem, layers, next)
      child = open(problem, layers, next)
      parents.push(replace(edit frame, child))
      prove agenda(parents, frame) == rest + frame.subgoals
      prove goals_for(problem, layers, agenda(parents, frame)) < goals_for(problem, layers, before)
    } else {
      piece = close(problem, layers, take frame)
      frame = parents.pop() else return piece
      frame.pieces.push(piece)
      prove agenda(parents, frame) == before
    }
  }
}

fn open(problem: Problem, layers: [Layer], goal: Goal) -> Frame {
  proved require is_traceable(problem, layers) and is_within_limit(problem, layers, goal)
  claim result.goal == goal and result.pieces.is_empty() and is_sound(problem, layers, result)
  claim goals_for(problem, layers, result.subgoals) < goal_count(problem, layers, goal)

  proof leads_down(problem, layers, goal)
  way = layers[goal.size][goal.row].ways[goal.start]
  Frame { goal, subgoals: subgoals_of(problem, goal, way), pieces: [] }
}

fn close(problem: Problem, layers: [Layer], take frame: Frame) -> Piece {
  proved require is_traceable(problem, layers)
  proved require is_sound(problem, layers, frame) and frame.pieces.size == frame.subgoals.size
  claim is_chosen(problem, layers, old frame.goal, result)

  goal = frame.goal
  proof leads_down(problem, layers, goal)
  proof {
    if frame.subgoals.size > 0 { chosen_fits(problem, layers, frame.subgoals[0]) }
  }

  assemble(problem, goal, layers[goal.size][goal.row].ways[goal.start], take frame.pieces)
}

pub fn subgoals_of(problem: Problem, goal: Goal, way: Way) -> List<Goal> {
  proved require suits(problem, goal, way)
  claim result == subgoals_by(problem, goal, way)

  Goal { row, start, size } = goal
  match (problem.grammar().rows[row], way) {
    (_, :delete_first) => [Goal { row, start: start + 1, size: size - 1 }]
    (_, :delete_last) => [Goal { row, start, size: size - 1 }]
    (_, :rule(rule)) => [Goal { row: problem.grammar().body_rows[rule], start, size }]
    (:pair(left, right), :split(left_size)) => [
      Goal { row: left, start, size: left_size },
      Goal { row: right, start: start + left_size, size: size - left_size },
    ]
    else => []
  }
}

// The step that a way takes itself, rather than leaving it to its subgoals.
pub fn own_step(problem: Problem, goal: Goal, way: Way) -> Step? {
  proved require suits(problem, goal, way)

  match (problem.grammar().rows[goal.row], way) {
    (:token(kind), :from_empty) => problem.insertion(kind)
    (:token(kind), :from_token) => problem.step_to(kind, problem.input[goal.start])
    (_, :delete_first) => :delete(problem.input[goal.start])
    (_, :delete_last) => :delete(problem.input[goal.start + goal.size - 1])
    else => none
  }
}

// What a way adds to the scores of its subgoals.
pub fn own_score(problem: Problem, goal: Goal, way: Way) -> Score {
  proved require suits(problem, goal, way)

  if not problem.allows(goal.row, goal.start, goal.size, way) { return impossible }
  if way is :rule(_) { return one_node }
  if own_step(problem, goal, way) is some(step) { problem.score(step) } else { Score {} }
}

// Makes a goal's piece, once all its subgoals have theirs.
pub fn assemble(problem: Problem, goal: Goal, way: Way, take pieces: List<Piece>) -> Piece {
  spec draft = built(problem, goal, way, draft_at(old pieces, 0), draft_at(old pieces, 1))

  proved require suits(problem, goal, way) and pieces.size == subgoals_by(problem, goal, way).size
  proved require if pieces.size > 0 {
    fits(problem, subgoals_by(problem, goal, way)[0], draft_at(pieces, 0))
  }

  claim result.steps.items() == draft.steps and result.trees == draft.trees

  match (problem.grammar().rows[goal.row], way) {
    (_, :from_empty | :from_token) => own_piece(problem, goal, way)
    (_, :delete_first) => joined(own_piece(problem, goal, way), pieces.remove(0))
    (_, :delete_last) => joined(pieces.remove(0), own_piece(problem, goal, way))
    (_, :split(_)) => {
      first = pieces.remove(0)
      joined(first, pieces.remove(0))
    }
    (:name(name, _), :rule(rule)) => {
      body = pieces.remove(0)
      Piece { steps: body.steps, trees: [:node(name, rule, body.trees)] }
    }
    else => panic("a row's way suits its shape")
  }
}

// The piece for a way's own step, which is empty if it takes none.
fn own_piece(problem: Problem, goal: Goal, way: Way) -> Piece {
  proved require suits(problem, goal, way)

  step = own_step(problem, goal, way) else return Piece { steps: Deque(), trees: [] }
  trees: List<Tree> = if step.made() is some(token) { [:leaf(token)] } else { [] }
  Piece { steps: Deque.of([step]), trees }
}

fn joined(take first: Piece, take second: Piece) -> Piece {
  claim result.steps.items() == old first.steps.items() + old second.steps.items()
  claim result.trees == old first.trees + old second.trees

  first.trees.append(take second.trees)
  Piece { steps: chained(take first.steps, take second.steps), trees: take first.trees }
}

// Only the shorter side is moved. Otherwise a deep tree would move every step at every level.
fn chained(take front: Deque<Step>, take back: Deque<Step>) -> Deque<Step> {
  spec both = old front.items() + old back.items()

  claim result.items() == both

  if front.size < back.size {
    while front.pop_back() is some(step) {
      invariant front.items() + back.items() == both
      decreases front.size

      back.push_front(step)
    }

    return back
  }

  while back.pop_front() is some(step) {
    // As above, a step only crosses from one side to the other.
    invariant front.items() + back.items() == both
    decreases back.size

    front.push_back(step)
  }

  front
}
