// The proof that the rankings pass no correction over. Any rival comes apart into a way and its
// parts, as in cheapest.stet, and the ranks of those parts make a choice that has been settled.

import ./agenda { Choice }
import ./chart { Way }
import ./cheapest { begin_at, splits_steps, splits_trees, steps_for }
import ./derivation { own_words }
import ./rankings as ranking { Rankings, total, way_score, words_of }
import ./scope as scopes { Scope }
import ./score as scores { Score, total_score }
import ./steps { Step, adds_as_spelled, changes_kinds, source, target }
import ./trace { Goal, suits }
import ./tree { Tree, all_leaves, all_nodes, are_parses, node_count }

// How a rival reads, and what it scores.
pub spec data Rival { words: List<Int>, score: Score }

pub spec fn rival_for(scope: Scope, steps: [Step], nodes: Int) -> Rival {
  Rival {
    words: scope.vocabulary.words_for(target(steps)),
    score: total_score(scope.problem.costs, steps, nodes),
  }
}

// Its reading is ranked with a score that's as good, or else it's no better than any that's ranked.
pub spec fn is_matched(scope: Scope, rankings: Rankings, goal: Goal, rival: Rival) -> Bool {
  opaque

  rankings.has(goal, rival.words, rival.score) or rankings.floor(scope, goal) <= rival.score
}

// The steps go through the goal's stretch, and only make the edits that a suggestion may.
pub spec fn are_steps_for(scope: Scope, goal: Goal, steps: [Step]) -> Bool {
  goal.row < scope.problem.grammar.rows.size
    and goal.size == source(steps).size
    and begin_at(scope.problem, goal.start, steps)
    and adds_as_spelled(scope.problem.spellings, steps)
    and changes_kinds(steps)
}

pub proof fn matches_all(
  scope: Scope,
  rankings: Rankings,
  goal: Goal,
  steps: [Step],
  trees: [Tree],
) {
  require rankings.is_valid(scope),
    are_steps_for(scope, goal, steps),
    target(steps) == all_leaves(trees)
  require are_parses(scope.problem.grammar.rules, scope.problem.grammar.phrases[goal.row], trees)
  decreases (trees.sum(tree => node_count(tree)), goal.row)
  claim is_matched(scope, rankings, goal, rival_for(scope, steps, all_nodes(trees)))

  grammar = scope.problem.grammar
  if grammar.rows[goal.row] is :pair(left, right) {
    count = grammar.phrases[left].size
    cut = steps_for(steps, all_leaves(trees[..count]).size)
    splits_trees(grammar.rules, grammar.phrases[left], grammar.phrases[right], trees)
    splits_steps(scope.problem, goal.start, steps, cut)
    way = Way.split(Size(source(steps[..cut]).size))
    scopes.parts_are_alike(scope, goal, way)
    matches_all(scope, rankings, scope.parts(goal, way)[0], steps[..cut], trees[..count])
    matches_all(scope, rankings, scope.parts(goal, way)[1], steps[cut..], trees[count..])
    matches_split(
      scope,
      rankings,
      goal,
      way,
      steps,
      cut,
      all_nodes(trees[..count]),
      all_nodes(trees[count..]),
    )
  } else {
    if grammar.rows[goal.row] is :name(_, _) {
      if trees[0] is :node(_, rule, children) {
        scopes.parts_are_alike(scope, goal, :rule(rule))
        matches_all(scope, rankings, scope.parts(goal, :rule(rule))[0], steps, children)
        matches_rule(scope, rankings, goal, rule, steps, all_nodes(children))
      }
    } else {
      matches_leaf(scope, rankings, goal, steps)
    }
  }
}

proof fn matches_split(
  scope: Scope,
  rankings: Rankings,
  goal: Goal,
  way: Way,
  steps: [Step],
  cut: Int,
  left_nodes: Int,
  right_nodes: Int,
) {
  require rankings.is_valid(scope),
    way is :split(_),
    0 <= cut <= steps.size,
    min(left_nodes, right_nodes) >= 0
  require are_matched(
    scope,
    rankings,
    goal,
    way,
    rival_for(scope, steps[..cut], left_nodes),
    rival_for(scope, steps[cut..], right_nodes),
  )
  claim is_matched(scope, rankings, goal, rival_for(scope, steps, left_nodes + right_nodes))

  splits_rival(scope, steps, cut, left_nodes, right_nodes)
  matches_way(
    scope,
    rankings,
    goal,
    way,
    rival_for(scope, steps[..cut], left_nodes),
    rival_for(scope, steps[cut..], right_nodes),
  )
}

proof fn matches_rule(
  scope: Scope,
  rankings: Rankings,
  goal: Goal,
  rule: Size,
  steps: [Step],
  nodes: Int,
) {
  require rankings.is_valid(scope), nodes >= 0
  require are_matched(
    scope,
    rankings,
    goal,
    :rule(rule),
    rival_for(scope, steps, nodes),
    no_rival(),
  )
  claim is_matched(scope, rankings, goal, rival_for(scope, steps, nodes + 1))

  matches_way(scope, rankings, goal, :rule(rule), rival_for(scope, steps, nodes), no_rival())
}

// A row without parts ends with one token or none, so all its other steps are deletions.
proof fn matches_leaf(scope: Scope, rankings: Rankings, goal: Goal, steps: [Step]) {
  require rankings.is_valid(scope), are_steps_for(scope, goal, steps)
  require match scope.problem.grammar.rows[goal.row] {
    :nothing => target(steps).size == 0
    :token(kind) => target(steps).size == 1 and target(steps)[0].kind == kind
    else => false
  }

  decreases steps.size
  claim is_matched(scope, rankings, goal, rival_for(scope, steps, target(steps).size))

  nodes = target(steps).size
  if steps.size > 0 and steps[0] is :delete(_) {
    splits_steps(scope.problem, goal.start, steps, 1)
    scopes.parts_are_alike(scope, goal, :delete_first)
    matches_leaf(scope, rankings, scope.parts(goal, :delete_first)[0], steps[1..])
    splits_rival(scope, steps, 1, 0, nodes)
    prove rival_for(scope, steps, nodes)
      == joined(scope, goal, :delete_first, rival_for(scope, steps[1..], nodes), no_rival())
    matches_way(
      scope,
      rankings,
      goal,
      :delete_first,
      rival_for(scope, steps[1..], nodes),
      no_rival(),
    )
  } else {
    if steps.size > 1 {
      last = steps.size - 1
      splits_steps(scope.problem, goal.start, steps, last)
      prove steps[last] is :delete(_)
      scopes.parts_are_alike(scope, goal, :delete_last)
      matches_leaf(scope, rankings, scope.parts(goal, :delete_last)[0], steps[..last])
      splits_rival(scope, steps, last, nodes, 0)
      prove rival_for(scope, steps, nodes)
        == joined(scope, goal, :delete_last, rival_for(scope, steps[..last], nodes), no_rival())
      matches_way(
        scope,
        rankings,
        goal,
        :delete_last,
        rival_for(scope, steps[..last], nodes),
        no_rival(),
      )
    } else {
      way: Way = if goal.size == 0 { :from_empty } else { :from_token }
      scopes.parts_are_alike(scope, goal, way)
      prove trace.own_step(scope.problem, goal, way) == steps.first()
      prove rival_for(scope, steps, nodes) == joined(scope, goal, way, no_rival(), no_rival())
      matches_way(scope, rankings, goal, way, no_rival(), no_rival())
    }
  }
}

proof fn splits_rival(scope: Scope, steps: [Step], cut: Int, front_nodes: Int, back_nodes: Int) {
  require 0 <= cut <= steps.size, min(front_nodes, back_nodes) >= 0
  claim rival_for(scope, steps, front_nodes + back_nodes)
    == rival_for(scope, steps[..cut], front_nodes).then(rival_for(scope, steps[cut..], back_nodes))
}

spec fn Rival.then(self, next: Rival) -> Rival {
  Rival { words: @words + next.words, score: @score.plus(next.score) }
}

// It stands in for a part that a way doesn't have.
spec fn no_rival() -> Rival { Rival { words: [], score: Score {} } }

spec fn are_matched(
  scope: Scope,
  rankings: Rankings,
  goal: Goal,
  way: Way,
  first: Rival,
  second: Rival,
) -> Bool {
  parts = scope.parts(goal, way)
  suits(scope.problem, goal, way)
    and (if parts.size > 0 {
      is_matched(scope, rankings, parts[0], first)
    } else {
      first == no_rival()
    })
    and if parts.size > 1 {
      is_matched(scope, rankings, parts[1], second)
    } else {
      second == no_rival()
    }
}

spec fn joined(scope: Scope, goal: Goal, way: Way, first: Rival, second: Rival) -> Rival {
  Rival {
    words: own_words(scope.problem, scope.vocabulary, goal, way) + first.words + second.words,
    score: total(way_score(scope, goal, way), first.score, second.score),
  }
}

// The rank of the derivation that matches a rival, or else the first rank that's still open.
spec fn rank_for(rankings: Rankings, part: Goal?, rival: Rival) -> Size {
  goal = part else return 0
  rankings.of(goal)
      .find_where(found => words_of(found) == rival.words and found.score <= rival.score)
    else rankings.of(goal).size
}

proof fn matches_way(
  scope: Scope,
  rankings: Rankings,
  goal: Goal,
  way: Way,
  first: Rival,
  second: Rival,
) {
  require rankings.is_valid(scope), are_matched(scope, rankings, goal, way, first, second)
  claim is_matched(scope, rankings, goal, joined(scope, goal, way, first, second))

  parts = scope.parts(goal, way)
  choice = Choice {
    goal,
    way,
    first_rank: rank_for(rankings, parts.get(0), first),
    second_rank: rank_for(rankings, parts.get(1), second),
  }

  ranking.adds_in_order(
    way_score(scope, goal, way),
    rankings.part_score(scope, choice, 0),
    rankings.part_score(scope, choice, 1),
    first.score,
    second.score,
  )
  prove rankings.settles(scope, choice)

  // If the choice is covered, it has both parts, and so reads like the rival.
  prove if rankings.has_parts(scope, choice) {
    rankings.part_words(scope, choice, 0) == first.words
      and rankings.part_words(scope, choice, 1) == second.words
  }
}
