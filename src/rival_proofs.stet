// The proof that the rankings pass no correction over. Any rival comes apart into a way and its
// parts, as in cheapest_proofs.stet, and the indexes of those parts make a choice that has been
// settled.

import ./agenda { Choice }
import ./chart { Problem, Way }
import ./cheapest_proofs { begin_at, splits_steps, splits_trees, steps_for }
import ./derivation { own_words }
import ./grouping_proofs { ends_left_recursive, groups_left }
import ./late_deletion_proofs { delete_late }
import ./rankings as ranking { Rankings, total, way_score, words_of }
import ./scope as scopes { Scope }
import ./score as scores { Score, total_score }
import ./steps { Step, adds_as_spelled, changes_kinds, source, target }
import ./trace { Goal, suits }
import ./tree { Tree, all_leaves, all_nodes, are_parses, is_parse, leaves, node_count }

// How a rival reads, and what it scores.
pub spec data Rival { words: List<Int>, score: Score }

pub spec fn rival_for(scope: Scope, steps: [Step], nodes: Int) -> Rival {
  Rival {
    words: scope.vocabulary.words_for(target(steps)),
    score: total_score(scope.problem.costs, steps, nodes),
  }
}

// Its reading is ranked with a score that's as good, or else it's no better than any that's ranked.
pub spec fn is_matched(scope: Scope, rankings: Rankings, goal: Goal, rival: Rival) -> Bool {
  opaque

  rankings.has(goal, rival.words, rival.score) or rankings.floor(scope, goal) <= rival.score
}

// In a tidy chart, a row only answers for the tidy derivations that suit its role.
spec fn is_open_to(problem: Problem, row: Size, steps: [Step], trees: [Tree]) -> Bool {
  role = problem.grammar().roles.get(row)
  if problem.is_tidy() {
    delete_late(problem, steps)
      and (every tree in trees { groups_left(problem.grammar(), tree) })
      and (role == :whole or not ends_by_deleting(steps))
      and (role != :operand or not ends_left_recursive(problem.grammar(), trees))
  }
}

spec fn ends_by_deleting(steps: [Step]) -> Bool { steps.last() is some(:delete(_)) }

// The steps go through the goal's stretch, and only make the edits that a suggestion may.
pub spec fn are_steps_for(scope: Scope, goal: Goal, steps: [Step]) -> Bool {
  goal.row < scope.problem.grammar().rows.size
    and goal.size == source(steps).size
    and begin_at(scope.problem, goal.start, steps)
    and adds_as_spelled(scope.problem.spellings, steps)
    and changes_kinds(steps)
}

// A rival of the whole input reads like a tidy one that's as good.
pub proof fn matches_whole(scope: Scope, rankings: Rankings, steps: [Step], parse: Tree) {
  spec grammar = scope.problem.grammar()

  require rankings.is_valid(scope), are_steps_for(scope, scope.root(), steps)
  require target(steps) == leaves(parse), is_parse(grammar.rules, :name(grammar.start), parse)

  claim is_matched(scope, rankings, scope.root(), rival_for(scope, steps, node_count(parse)))

  tidy_steps = late_deletion_proofs.delayed(scope.problem, steps)
  tidy_parse = grouping_proofs.regrouped(grammar, parse)
  late_deletion_proofs.delaying_does_no_harm(scope.problem, steps)
  grouping_proofs.regroups_whole(grammar, parse)
  if scope.problem.is_tidy() {
    matches_all(scope, rankings, scope.root(), tidy_steps, [tidy_parse])
  } else {
    matches_all(scope, rankings, scope.root(), steps, [parse])
  }
}

proof fn matches_all(scope: Scope, rankings: Rankings, goal: Goal, steps: [Step], trees: [Tree]) {
  require rankings.is_valid(scope),
    are_steps_for(scope, goal, steps),
    target(steps) == all_leaves(trees)
  require are_parses(
    scope.problem.grammar().rules,
    scope.problem.grammar().phrases[goal.row],
    trees,
  )
  require is_open_to(scope.problem, goal.row, steps, trees)
  decreases (trees.sum(tree => node_count(tree)), goal.row, steps.size)
  claim is_matched(scope, rankings, goal, rival_for(scope, steps, all_nodes(trees)))

  grammar = scope.problem.grammar()
  if grammar.rows[goal.row] is :pair(left, right) {
    count = grammar.phrases[left].size
    cut = steps_for(steps, all_leaves(trees[..count]).size)
    splits_trees(grammar.rules, grammar.phrases[left], grammar.phrases[right], trees)
    splits_steps(scope.problem, goal.start, steps, cut)
    late_deletion_proofs.splits(scope.problem, steps, cut)
    way = Way.split(Size(source(steps[..cut]).size))
    scopes.parts_are_alike(scope, goal, way)
    matches_all(scope, rankings, scope.parts(goal, way)[0], steps[..cut], trees[..count])
    matches_all(scope, rankings, scope.parts(goal, way)[1], steps[cut..], trees[count..])
    matches_split(
      scope,
      rankings,
      goal,
      way,
      steps,
      cut,
      all_nodes(trees[..count]),
      all_nodes(trees[count..]),
    )
  } else {
    if grammar.rows[goal.row] is :name(_, _) {
      if grammar.roles[goal.row] == :whole and ends_by_deleting(steps) {
        last = steps.size - 1
        splits_steps(scope.problem, goal.start, steps, last)
        late_deletion_proofs.splits(scope.problem, steps, last)
        scopes.parts_are_alike(scope, goal, :delete_last)
        matches_all(scope, rankings, scope.parts(goal, :delete_last)[0], steps[..last], trees)
        matches_delete_last(scope, rankings, goal, steps, all_nodes(trees))
      } else if trees[0] is :node(_, rule, children) {
        scopes.parts_are_alike(scope, goal, :rule(rule))
        matches_all(scope, rankings, scope.parts(goal, :rule(rule))[0], steps, children)
        matches_rule(scope, rankings, goal, rule, steps, all_nodes(children))
      }
    } else {
      matches_leaf(scope, rankings, goal, steps)
    }
  }
}

proof fn matches_split(
  scope: Scope,
  rankings: Rankings,
  goal: Goal,
  way: Way,
  steps: [Step],
  cut: Int,
  left_nodes: Int,
  right_nodes: Int,
) {
  require rankings.is_valid(scope),
    way is :split(_),
    0 <= cut <= steps.size,
    min(left_nodes, right_nodes) >= 0
  require are_matched(
    scope,
    rankings,
    goal,
    way,
    rival_for(scope, steps[..cut], left_nodes),
    rival_for(scope, steps[cut..], right_nodes),
  )
  claim is_matched(scope, rankings, goal, rival_for(scope, steps, left_nodes + right_nodes))

  splits_rival(scope, steps, cut, left_nodes, right_nodes)
  matches_way(
    scope,
    rankings,
    goal,
    way,
    rival_for(scope, steps[..cut], left_nodes),
    rival_for(scope, steps[cut..], right_nodes),
  )
}

proof fn matches_rule(
  scope: Scope,
  rankings: Rankings,
  goal: Goal,
  rule: Size,
  steps: [Step],
  nodes: Int,
) {
  require rankings.is_valid(scope),
    nodes >= 0,
    way_score(scope, goal, :rule(rule)) == scores.one_node
  require are_matched(
    scope,
    rankings,
    goal,
    :rule(rule),
    rival_for(scope, steps, nodes),
    no_rival(),
  )
  claim is_matched(scope, rankings, goal, rival_for(scope, steps, nodes + 1))

  matches_way(scope, rankings, goal, :rule(rule), rival_for(scope, steps, nodes), no_rival())
}

spec fn is_leaf_for(scope: Scope, goal: Goal, steps: [Step]) -> Bool {
  match scope.problem.grammar().rows.get(goal.row) {
    some(:nothing) => target(steps).size == 0
    some(:token(kind)) => target(steps).size == 1 and target(steps)[0].kind == kind
    else => false
  }
}

// A row without parts ends with one token or none, so all its other steps are deletions.
proof fn matches_leaf(scope: Scope, rankings: Rankings, goal: Goal, steps: [Step]) {
  require rankings.is_valid(scope), are_steps_for(scope, goal, steps)
  require is_leaf_for(scope, goal, steps), is_open_to(scope.problem, goal.row, steps, [])
  decreases steps.size
  claim is_matched(scope, rankings, goal, rival_for(scope, steps, target(steps).size))

  nodes = target(steps).size
  if steps.size > 0 and steps[0] is :delete(_) {
    splits_steps(scope.problem, goal.start, steps, 1)
    late_deletion_proofs.splits(scope.problem, steps, 1)
    may_delete_first(scope, goal, steps)
    scopes.parts_are_alike(scope, goal, :delete_first)
    matches_leaf(scope, rankings, scope.parts(goal, :delete_first)[0], steps[1..])
    matches_delete_first(scope, rankings, goal, steps, nodes)
  } else {
    if steps.size > 1 {
      last = steps.size - 1
      splits_steps(scope.problem, goal.start, steps, last)
      prove steps[last] is :delete(_)
      scopes.parts_are_alike(scope, goal, :delete_last)
      matches_leaf(scope, rankings, scope.parts(goal, :delete_last)[0], steps[..last])
      matches_delete_last(scope, rankings, goal, steps, nodes)
    } else {
      matches_one_step(scope, rankings, goal, steps)
    }
  }
}

proof fn matches_one_step(scope: Scope, rankings: Rankings, goal: Goal, steps: [Step]) {
  spec rival = rival_for(scope, steps, target(steps).size)

  require rankings.is_valid(scope), steps.size <= 1, are_steps_for(scope, goal, steps)
  require is_leaf_for(scope, goal, steps), not ends_by_deleting(steps)

  claim is_matched(scope, rankings, goal, rival)

  way: Way = if goal.size == 0 { :from_empty } else { :from_token }
  scopes.parts_are_alike(scope, goal, way)
  prove trace.own_step(scope.problem, goal, way) == steps.first()
  prove rival == joined(scope, goal, way, no_rival(), no_rival())
  matches_way(scope, rankings, goal, way, no_rival(), no_rival())
}

// In a tidy chart, the last step makes the row's token, and the deleted one couldn't stand in.
proof fn may_delete_first(scope: Scope, goal: Goal, steps: [Step]) {
  require are_steps_for(scope, goal, steps), is_open_to(scope.problem, goal.row, steps, [])
  require steps.first() is some(:delete(_)), is_leaf_for(scope, goal, steps)

  claim chart.is_allowed(scope.problem, goal.row, goal.start, goal.size, :delete_first)

  if scope.problem.is_tidy() {
    last = steps.size - 1
    splits_steps(scope.problem, goal.start, steps, last)
    splits_steps(scope.problem, goal.start, steps, 1)
    prove target(steps[..last]).size == 0
    late_deletion_proofs.blocks_none(scope.problem, steps)
    prove steps[last] is :keep(_) | :replace(_, _) and goal.size > 1
    prove steps[0] == :delete(scope.problem.input[goal.start])
    prove source([steps[last]]) == [scope.problem.input[goal.start + goal.size - 1]]
    prove target(steps) == target([steps[last]])
  }
}

proof fn matches_delete_first(
  scope: Scope,
  rankings: Rankings,
  goal: Goal,
  steps: [Step],
  nodes: Int,
) {
  spec rest = rival_for(scope, steps[min(1, steps.size)..], nodes)

  require rankings.is_valid(scope),
    are_steps_for(scope, goal, steps),
    steps.first() is some(:delete(_))
  require nodes >= 0, are_matched(scope, rankings, goal, :delete_first, rest, no_rival())
  require chart.is_allowed(scope.problem, goal.row, goal.start, goal.size, :delete_first)

  claim is_matched(scope, rankings, goal, rival_for(scope, steps, nodes))

  splits_steps(scope.problem, goal.start, steps, 1)
  splits_rival(scope, steps, 1, 0, nodes)
  prove steps[..1] == [Step.delete(scope.problem.input[goal.start])]
  prove way_score(scope, goal, :delete_first) == rival_for(scope, steps[..1], 0).score
  prove rival_for(scope, steps, nodes) == joined(scope, goal, :delete_first, rest, no_rival())
  matches_way(scope, rankings, goal, :delete_first, rest, no_rival())
}

proof fn matches_delete_last(
  scope: Scope,
  rankings: Rankings,
  goal: Goal,
  steps: [Step],
  nodes: Int,
) {
  spec rest = rival_for(scope, steps[..max(steps.size - 1, 0)], nodes)

  require rankings.is_valid(scope), are_steps_for(scope, goal, steps), ends_by_deleting(steps)
  require nodes >= 0, are_matched(scope, rankings, goal, :delete_last, rest, no_rival())
  require not scope.problem.is_tidy() or scope.problem.grammar().roles[goal.row] == :whole

  claim is_matched(scope, rankings, goal, rival_for(scope, steps, nodes))

  splits_steps(scope.problem, goal.start, steps, steps.size - 1)
  splits_rival(scope, steps, steps.size - 1, nodes, 0)
  prove rival_for(scope, steps, nodes) == joined(scope, goal, :delete_last, rest, no_rival())
  matches_way(scope, rankings, goal, :delete_last, rest, no_rival())
}

proof fn splits_rival(scope: Scope, steps: [Step], cut: Int, front_nodes: Int, back_nodes: Int) {
  require 0 <= cut <= steps.size, min(front_nodes, back_nodes) >= 0
  claim rival_for(scope, steps, front_nodes + back_nodes)
    == rival_for(scope, steps[..cut], front_nodes).then(rival_for(scope, steps[cut..], back_nodes))
}

spec fn Rival.then(self, next: Rival) -> Rival {
  Rival { words: @words + next.words, score: @score.plus(next.score) }
}

// It stands in for a part that a way doesn't have.
spec fn no_rival() -> Rival { Rival { words: [], score: Score {} } }

spec fn are_matched(
  scope: Scope,
  rankings: Rankings,
  goal: Goal,
  way: Way,
  first: Rival,
  second: Rival,
) -> Bool {
  parts = scope.parts(goal, way)
  suits(scope.problem, goal, way)
    and (if parts.size > 0 {
      is_matched(scope, rankings, parts[0], first)
    } else {
      first == no_rival()
    })
    and if parts.size > 1 {
      is_matched(scope, rankings, parts[1], second)
    } else {
      second == no_rival()
    }
}

spec fn joined(scope: Scope, goal: Goal, way: Way, first: Rival, second: Rival) -> Rival {
  Rival {
    words: own_words(scope.problem, scope.vocabulary, goal, way) + first.words + second.words,
    score: total(way_score(scope, goal, way), first.score, second.score),
  }
}

// The index of the derivation that matches a rival, or else the first index that's still open.
spec fn index_for(rankings: Rankings, part: Goal?, rival: Rival) -> Size {
  goal = part else return 0
  rankings.of(goal)
      .find_where(found => words_of(found) == rival.words and found.score <= rival.score)
    else rankings.of(goal).size
}

proof fn matches_way(
  scope: Scope,
  rankings: Rankings,
  goal: Goal,
  way: Way,
  first: Rival,
  second: Rival,
) {
  require rankings.is_valid(scope), are_matched(scope, rankings, goal, way, first, second)
  claim is_matched(scope, rankings, goal, joined(scope, goal, way, first, second))

  parts = scope.parts(goal, way)
  choice = Choice {
    goal,
    way,
    first_index: index_for(rankings, parts.get(0), first),
    second_index: index_for(rankings, parts.get(1), second),
  }

  ranking.adds_in_order(
    way_score(scope, goal, way),
    rankings.part_score(scope, choice, 0),
    rankings.part_score(scope, choice, 1),
    first.score,
    second.score,
  )
  prove rankings.settles(scope, choice)

  // If the choice is covered, it has both parts, and so reads like the rival.
  prove if rankings.has_parts(scope, choice) {
    rankings.part_words(scope, choice, 0) == first.words
      and rankings.part_words(scope, choice, 1) == second.words
  }
}
