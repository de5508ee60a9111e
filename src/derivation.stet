// The ways to meet a goal. The chart only keeps the best of them, and suggestions need the others.

part derivation_proofs

import ./chart { Problem, Way }
import ./grammar { Grammar, Symbol }
import ./reading as readings { Reading, Vocabulary }
import ./repeats { is_repeat }
import ./score as scores { Score, impossible }
import ./steps { Spellings, Step, Token, added_token, adds_as_spelled, source, target }
import ./trace { Draft, Goal, built, fits, own_score, own_step, subgoals_by, suits }
import ./tree { Tree, is_parse, leaves }

pub fn ways_of(problem: Problem, goal: Goal) -> List<Way> {
  proved require is_goal(problem, goal)
  claim every way: Way { result.has(way) == suits(problem, goal, way) }

  match problem.grammar().rows[goal.row] {
    :nothing | :token(_) if goal.size == 0 => [:from_empty]
    :token(_) if goal.size == 1 => [:from_token, :delete_last, :delete_first]
    :nothing | :token(_) => [:delete_last, :delete_first]
    :name(_, rules) if goal.size > 0 and problem.may_delete_last(goal.row) =>
      rules.map(rule => Way.rule(rule)) + [Way.delete_last]
    :name(_, rules) => rules.map(rule => Way.rule(rule))
    :pair(_, _) => List.filled_by(goal.size + 1, left_size => Way.split(left_size))
  }
}

// Every token that a correction can end with.
pub fn vocabulary_of(problem: Problem) -> Vocabulary {
  claim is_vocabulary(problem, result)

  var tokens = copy problem.input
  for at, row in problem.grammar().rows {
    invariant every earlier in problem.grammar().rows[..at] {
      if earlier is :token(kind) { tokens.has(added_token(problem.spellings, kind)) }
    }

    if row is :token(kind) { tokens.push(added_token(problem.spellings, kind)) }
  }

  Vocabulary(tokens)
}

// A way, with a derivation for each of its subgoals. Those are shared, so it's cheap to make one,
// even if its tree is far too large to build.
pub type Derivation {
  pub readonly score: Score,
  pub readonly reading: Reading,
  pub readonly goal: Goal,
  pub readonly draft: ProofOnly<Draft>,
  pub readonly way: Way,
  pub readonly parts: List<Frozen<Derivation>>,
}

pub fn Derivation.new(
  problem: Problem,
  vocabulary: Vocabulary,
  goal: Goal,
  way: Way,
  take parts: List<Frozen<Derivation>>,
) -> Derivation {
  proved require is_vocabulary(problem, vocabulary) and suits(problem, goal, way)
  proved require own_score(problem, goal, way) < impossible
  proved require parts.size == subgoals_by(problem, goal, way).size
  proved require every at, part in parts {
    is_sound(problem, vocabulary, part.value)
      and are_alike(problem, subgoals_by(problem, goal, way)[at], part.goal)
  }

  claim result.goal == goal and is_sound(problem, vocabulary, result)
  claim result.score
    == own_score(problem, goal, way).plus(score_at(old parts, 0)).plus(score_at(old parts, 1))
  claim result.reading.words
    == own_words(problem, vocabulary, goal, way) + words_at(old parts, 0) + words_at(old parts, 1)

  spec draft = built(problem, goal, way, draft_at(parts, 0), draft_at(parts, 1))
  proof trace.built_fits(problem, goal, way, draft_at(parts, 0), draft_at(parts, 1))
  proof trace.built_has_score(problem, goal, way, draft_at(parts, 0), draft_at(parts, 1))
  proof adds_words(problem, vocabulary, goal, way, draft_at(parts, 0), draft_at(parts, 1))
  own = own_score(problem, goal, way)
  (score, reading) = match parts {
    [] => (own, own_reading(problem, vocabulary, goal, way))
    [only] => (own.plus(only.score), only.reading)
    [first, second, ..] =>
      (own.plus(first.score).plus(second.score), first.reading.then(second.reading))
  }

  Derivation { score, reading, goal, draft: proof_only(draft), way, parts }
}

fn own_reading(problem: Problem, vocabulary: Vocabulary, goal: Goal, way: Way) -> Reading {
  proved require is_vocabulary(problem, vocabulary) and suits(problem, goal, way)
  claim result.words == own_words(problem, vocabulary, goal, way)

  if own_step(problem, goal, way) is some(step) and step.made() is some(token) {
    vocabulary.reading([token])
  } else {
    readings.blank()
  }
}
