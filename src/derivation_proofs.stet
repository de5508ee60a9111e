// Why a derivation stands for a real correction, with the score and the reading that it holds.

part of derivation

pub spec fn is_goal(problem: Problem, goal: Goal) -> Bool {
  goal.row < problem.grammar().rows.size and goal.start + goal.size <= problem.input.size
}

// They ask one row to derive the same tokens.
pub spec fn are_alike(problem: Problem, goal: Goal, other: Goal) -> Bool {
  goal.row == other.row
    and goal.size == other.size
    and is_repeat(problem.input, goal.size, goal.start, other.start)
}

pub spec fn is_vocabulary(problem: Problem, vocabulary: Vocabulary) -> Bool {
  (every token in problem.input { vocabulary.knows(token) })
    and every row in problem.grammar().rows {
      if row is :token(kind) { vocabulary.knows(added_token(problem.spellings, kind)) }
    }
}

pub spec fn is_sound(problem: Problem, vocabulary: Vocabulary, found: Derivation) -> Bool {
  opaque

  fits(problem, found.goal, found.draft)
    and found.score == found.draft.score(problem)
    and found.reading.words == vocabulary.words_for(target(found.draft.steps))
    and is_buildable(problem, found)
}

spec fn draft_at(parts: [Frozen<Derivation>], at: Int) -> Draft {
  if parts.get(at) is some(part) { part.draft } else { trace.no_draft() }
}

pub spec fn score_at(parts: [Frozen<Derivation>], at: Int) -> Score {
  if parts.get(at) is some(part) { part.score } else { Score {} }
}

pub spec fn words_at(parts: [Frozen<Derivation>], at: Int) -> [Int] {
  if parts.get(at) is some(part) { part.reading.words } else { [] }
}

pub spec fn own_words(problem: Problem, vocabulary: Vocabulary, goal: Goal, way: Way) -> [Int] {
  if suits(problem, goal, way) and own_step(problem, goal, way) is some(step) {
    vocabulary.words_for(step.after())
  } else {
    []
  }
}

proof fn adds_words(
  problem: Problem,
  vocabulary: Vocabulary,
  goal: Goal,
  way: Way,
  first: Draft,
  second: Draft,
) {
  spec both = built(problem, goal, way, first, second)

  require suits(problem, goal, way), trace.are_parts(problem, goal, way, first, second)

  claim vocabulary.words_for(target(both.steps))
      == own_words(problem, vocabulary, goal, way)
        + vocabulary.words_for(target(first.steps))
        + vocabulary.words_for(target(second.steps)) by {
    cases way
  }
}

// Its draft is made from those of its parts, all the way down.
pub spec fn is_buildable(problem: Problem, found: Derivation) -> Bool {
  subgoals = subgoals_by(problem, found.goal, found.way)
  suits(problem, found.goal, found.way)
    and found.parts.size == subgoals.size
    and (subgoals.size == 0 or fits(problem, subgoals[0], draft_at(found.parts, 0)))
    and found.draft
      == built(problem, found.goal, found.way, draft_at(found.parts, 0), draft_at(found.parts, 1))
    and every part in found.parts { is_buildable(problem, part.value) }
}

// Why the vocabulary has every token that a correction ends with.

pub proof fn knows_corrections(
  problem: Problem,
  vocabulary: Vocabulary,
  path: [Step],
  parse: Tree,
) {
  require is_vocabulary(problem, vocabulary),
    source(path) == problem.input,
    adds_as_spelled(problem.spellings, path)
  require is_parse(problem.grammar().rules, :name(problem.grammar().start), parse),
    target(path) == leaves(parse)
  claim every token in target(path) { vocabulary.knows(token) }

  leaves_have_rows(problem.grammar(), problem.grammar().start_row, 0, parse)
  are_kept_or_added(problem.spellings, path)
}

proof fn are_kept_or_added(spellings: Spellings, path: [Step]) {
  require adds_as_spelled(spellings, path)
  claim every token in target(path) {
    source(path).has(token) or token == added_token(spellings, token.kind)
  }

  if path.size > 0 { are_kept_or_added(spellings, path[..path.size - 1]) }
}

proof fn leaves_have_rows(grammar: Grammar, row: Int, at: Int, parse: Tree) {
  require 0 <= row < grammar.rows.size, 0 <= at < grammar.phrases[row].size
  require is_parse(grammar.rules, grammar.phrases[row][at], parse)
  decreases (tree.node_count(parse), row)
  claim every token in leaves(parse) { grammar.rows.has(:token(token.kind)) }

  if grammar.rows[row] is :pair(left, right) {
    count = grammar.phrases[left].size
    if at < count {
      leaves_have_rows(grammar, left, at, parse)
    } else {
      leaves_have_rows(grammar, right, at - count, parse)
    }
  } else {
    if parse is :node(_, rule, children) {
      prove every index, child in children {
        every token in leaves(child) { grammar.rows.has(:token(token.kind)) }
      } by {
        leaves_have_rows(grammar, grammar.body_rows[rule], index, child)
      }
    }
  }
}
