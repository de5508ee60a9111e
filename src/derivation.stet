// The ways to meet a goal. The chart only keeps the best of them, and suggestions need the others.

import ./chart { Problem, Way, step_to }
import ./reading as readings { Reading, Vocabulary }
import ./score as scores { Score, one_node }
import ./steps { Step, Token }
import ./trace { Goal, Piece }

pub fn ways_of(problem: Problem, goal: Goal) -> List<Way> {
  match problem.grammar.rows[goal.row] {
    :nothing | :token(_) if goal.size == 0 => [:from_empty]
    :token(_) if goal.size == 1 => [:from_token, :delete_last, :delete_first]
    :nothing | :token(_) => [:delete_last, :delete_first]
    :name(_, rules) => rules.map(rule => Way.rule(rule))
    :pair(_, _) => List.filled_by(goal.size + 1, left_size => Way.split(left_size))
  }
}

// The step that a way takes itself, rather than leaving it to its subgoals.
fn own_step(problem: Problem, goal: Goal, way: Way) -> Step? {
  match (problem.grammar.rows[goal.row], way) {
    (:token(kind), :from_empty) => :insert(Token(kind))
    (:token(kind), :from_token) => step_to(kind, problem.input[goal.start])
    (_, :delete_first) => :delete(problem.input[goal.start])
    (_, :delete_last) => :delete(problem.input[goal.start + goal.size - 1])
    else => none
  }
}

// What a way adds to the scores of its subgoals.
pub fn own_score(problem: Problem, goal: Goal, way: Way) -> Score {
  if way is :rule(_) { return one_node }
  if own_step(problem, goal, way) is some(step) { problem.score(step) } else { Score {} }
}

// Every token that a correction can end with.
pub fn vocabulary_of(problem: Problem) -> Vocabulary {
  var tokens = copy problem.input
  for row in problem.grammar.rows {
    if row is :token(kind) { tokens.push(Token(kind)) }
  }

  Vocabulary(tokens)
}

// A way, with a derivation for each of its subgoals. Those are shared, so it's cheap to make one,
// even if its tree is far too large to build.
pub type Derivation {
  pub readonly score: Score,
  pub readonly reading: Reading,
  pub readonly goal: Goal,
  way: Way,
  parts: List<Frozen<Derivation>>,
}

pub fn Derivation.new(
  problem: Problem,
  vocabulary: Vocabulary,
  goal: Goal,
  way: Way,
  take parts: List<Frozen<Derivation>>,
) -> Derivation {
  own = own_score(problem, goal, way)
  (score, reading) = match parts {
    [] => (own, own_reading(problem, vocabulary, goal, way))
    [only] => (own.plus(only.score), only.reading)
    [first, second, ..] =>
      (own.plus(first.score).plus(second.score), first.reading.then(second.reading))
  }

  Derivation { score, reading, goal, way, parts }
}

fn own_reading(problem: Problem, vocabulary: Vocabulary, goal: Goal, way: Way) -> Reading {
  if own_step(problem, goal, way) is some(:keep(token) | :insert(token) | :replace(_, token)) {
    vocabulary.reading([token])
  } else {
    readings.blank()
  }
}

// A derivation that's being built, with the pieces for the first of its parts.
type Frame { derivation: read Derivation, pieces: List<Piece> = [] }

pub fn Derivation.piece(self, problem: Problem) -> Piece {
  // A tree can be deeper than the call stack, so this keeps its own.
  var parents = List<Frame>(), frame = Frame { derivation: self }
  loop {
    if frame.derivation.parts.get(frame.pieces.size) is some(next) {
      parents.push(replace(edit frame, Frame { derivation: next.value }))
    } else {
      piece =
        trace.assemble(problem, frame.derivation.goal, frame.derivation.way, take frame.pieces)
      frame = parents.pop() else return piece
      frame.pieces.push(piece)
    }
  }
}
