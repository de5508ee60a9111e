// The proof that no correction scores less than an ordinary chart says. Any tree, with any steps
// that lead to its leaves, comes apart into the ways that the chart has tried. A tidy chart doesn't
// try them all, so it's only used for a search, which rival_proofs.stet covers.

import ./chart { Layer, Problem, Way, earlier_offer, is_filled, same_offer, score_in }
import ./grammar { Rule, Symbol }
import ./score { Score, total_score }
import ./steps { Step, source, target }
import ./tree { Tree, all_leaves, all_nodes, are_parses, is_parse, leaves, node_count }

pub proof fn none_scores_less(problem: Problem, layers: [Layer], steps: [Step], tree: Tree) {
  require is_filled(problem, layers), not problem.is_tidy()
  require is_parse(problem.grammar().rules, :name(problem.grammar().start), tree)
  require source(steps) == problem.input, target(steps) == leaves(tree)
  claim chart.best_score(problem, layers) <= total_score(problem.costs, steps, node_count(tree))

  bounds_row(problem, layers, problem.grammar().start_row, 0, steps, [tree])
}

// The chart's score for the stretch that the steps begin with.
spec fn best(layers: [Layer], row: Int, start: Int, steps: [Step]) -> Score {
  score_in(layers.get(source(steps).size) else [], row, start)
}

pub spec fn begin_at(problem: Problem, start: Int, steps: [Step]) -> Bool {
  end = start + source(steps).size
  0 <= start and end <= problem.input.size and source(steps) == problem.input[start..end]
}

proof fn bounds_row(
  problem: Problem,
  layers: [Layer],
  row: Int,
  start: Int,
  steps: [Step],
  trees: [Tree],
) {
  require is_filled(problem, layers), not problem.is_tidy(), 0 <= row < problem.grammar().rows.size
  require are_parses(problem.grammar().rules, problem.grammar().phrases[row], trees)
  require begin_at(problem, start, steps), target(steps) == all_leaves(trees)
  decreases (trees.sum(tree => node_count(tree)), row)
  claim best(layers, row, start, steps) <= total_score(problem.costs, steps, all_nodes(trees))

  grammar = problem.grammar()
  size = source(steps).size
  if grammar.rows[row] is :pair(left, right) {
    count = grammar.phrases[left].size
    cut = steps_for(steps, all_leaves(trees[..count]).size)
    left_size = source(steps[..cut]).size
    splits_trees(grammar.rules, grammar.phrases[left], grammar.phrases[right], trees)
    splits_steps(problem, start, steps, cut)
    bounds_row(problem, layers, left, start, steps[..cut], trees[..count])
    bounds_row(problem, layers, right, start + left_size, steps[cut..], trees[count..])
    has_tried(problem, layers, row, start, size, :split(Size(left_size)))
  } else {
    if grammar.rows[row] is :name(_, _) {
      if trees[0] is :node(_, rule, children) {
        bounds_row(problem, layers, grammar.body_rows[rule], start, steps, children)
        has_tried(problem, layers, row, start, size, :rule(rule))
      }
    } else {
      bounds_leaf(problem, layers, row, start, steps)
    }
  }
}

// A row without parts ends with one token or none, so all its other steps are deletions.
proof fn bounds_leaf(problem: Problem, layers: [Layer], row: Int, start: Int, steps: [Step]) {
  require is_filled(problem, layers), not problem.is_tidy(), 0 <= row < problem.grammar().rows.size
  require begin_at(problem, start, steps)
  require match problem.grammar().rows[row] {
    :nothing => target(steps).size == 0
    :token(kind) => target(steps).size == 1 and target(steps)[0].kind == kind
    else => false
  }

  decreases steps.size
  claim best(layers, row, start, steps) <= total_score(problem.costs, steps, target(steps).size)

  size = source(steps).size
  if steps.size > 0 and steps[0] is :delete(_) {
    splits_steps(problem, start, steps, 1)
    bounds_leaf(problem, layers, row, start + 1, steps[1..])
    has_tried(problem, layers, row, start, size, :delete_first)
    splits_score(problem, steps, 1, 0, target(steps).size)
    prove steps[..1] == [Step.delete(problem.input[start])]
    prove total_score(problem.costs, steps[..1], 0) == chart.deletion_at(problem, start)
  } else {
    if steps.size > 1 {
      splits_steps(problem, start, steps, steps.size - 1)
      prove steps[steps.size - 1] is :delete(_)
      bounds_leaf(problem, layers, row, start, steps[..steps.size - 1])
      has_tried(problem, layers, row, start, size, :delete_last)
      prove total_score(problem.costs, steps, target(steps).size)
        == total_score(problem.costs, steps[..steps.size - 1], target(steps).size)
          .plus(chart.deletion_at(problem, start + size - 1))
    } else {
      has_tried(problem, layers, row, start, size, :from_empty)
      has_tried(problem, layers, row, start, size, :from_token)
    }
  }
}

proof fn splits_score(
  problem: Problem,
  steps: [Step],
  cut: Int,
  front_nodes: Int,
  back_nodes: Int,
) {
  require 0 <= cut <= steps.size, min(front_nodes, back_nodes) >= 0
  claim total_score(problem.costs, steps, front_nodes + back_nodes)
    == total_score(problem.costs, steps[..cut], front_nodes)
      .plus(total_score(problem.costs, steps[cut..], back_nodes))
}

proof fn has_tried(problem: Problem, layers: [Layer], row: Int, start: Int, size: Int, way: Way) {
  require is_filled(problem, layers), 0 <= row < problem.grammar().rows.size
  require 0 <= start, 0 <= size, start + size <= problem.input.size
  claim score_in(layers[size], row, start)
    <= earlier_offer(problem, layers[..size], row, start, way)
  claim score_in(layers[size], row, start)
    <= same_offer(problem, layers[..size], layers[size], row, start, way)
}

// How many of the steps it takes to end with this many tokens.
pub spec fn steps_for(steps: [Step], count: Int) -> Int {
  claim 0 <= result <= steps.size
  claim if 0 <= count <= target(steps).size { target(steps[..result]).size == count }
  claim result == 0 or steps[result - 1] is not :delete(_)

  last = steps.last() else return 0
  if target(steps).size <= count and last is not :delete(_) { return steps.size }
  steps_for(steps[..steps.size - 1], count)
}

pub proof fn splits_steps(problem: Problem, start: Int, steps: [Step], cut: Int) {
  require begin_at(problem, start, steps), 0 <= cut <= steps.size
  claim source(steps) == source(steps[..cut]) + source(steps[cut..])
  claim target(steps) == target(steps[..cut]) + target(steps[cut..])
  claim begin_at(problem, start, steps[..cut])
  claim begin_at(problem, start + source(steps[..cut]).size, steps[cut..])
}

pub proof fn splits_trees(rules: [Rule], left: [Symbol], right: [Symbol], trees: [Tree]) {
  require are_parses(rules, left + right, trees)
  claim are_parses(rules, left, trees[..left.size]) and are_parses(rules, right, trees[left.size..])
  claim all_leaves(trees) == all_leaves(trees[..left.size]) + all_leaves(trees[left.size..])
}
