// Why the list that's made from a search keeps the claims of `suggest`. A search knows corrections
// by their words and scores, and those claims by their tokens and ranks.

part of nearest

spec fn correction_in(draft: trace.Draft) -> Correction {
  Correction { steps: draft.steps, tree: draft.trees.first() else :node("", 0, []) }
}

spec fn Correction.score(self, problem: chart.Problem) -> score.Score {
  score.total_score(problem.costs, @steps, node_count(@tree))
}

spec fn Repair.words(self, scope: Scope) -> [Int] { scope.vocabulary.words_for(@tokens) }

spec fn over_limit(scope: Scope) -> score.Score { score.Score { cost: u64(scope.max_cost) + 1 } }

spec fn solves(problem: chart.Problem, other: Correction) -> Bool {
  may_suggest_with(problem.grammar, problem.input, other, problem.spellings)
}

proof fn traces_the_best(problem: chart.Problem, layers: [chart.Layer]) {
  spec best = correction_in(trace.best_draft(problem, layers))
  spec least = chart.best_score(problem, layers)

  require trace.is_traceable(problem, layers)

  claim every other: Correction {
    if solves(problem, other) { least <= other.score(problem) }
  } by {
    // It's the same reason that `repair` gives.
    cheapest.none_scores_less(problem, layers, other.steps, other.tree)
  }

  claim every parse: Tree {
    if is_parse_of(problem.grammar, problem.input, parse) { least.cost == 0 and least.edits == 0 }
  } by {
    all_kept = problem.input.map(token => Step.keep(token))
    steps.keeping_all(problem.costs, problem.input, all_kept)
    cheapest.none_scores_less(problem, layers, all_kept, parse)
  }

  claim if least < problem.too_high {
    solves(problem, best)
      and least == best.score(problem)
      and trace.best_draft(problem, layers).trees.size == 1
      and steps.fixed_in(target(best.steps)) == steps.fixed_in(problem.input)
      and if edit_count(best.steps) == 0 { is_parse_of(problem.grammar, problem.input, best.tree) }
  } by {
    trace.best_is_correction(problem, layers)
    steps.no_edits_change_nothing(best.steps)
  }
}

// Scores stop counting, but that can't mislead if one of two trees is within some limit.
proof fn ranks_like_scores(problem: chart.Problem, better: Correction, worse: Correction) {
  require solves(problem, better), solves(problem, worse)
  require total_cost(problem.costs, better.steps) <= Int.max_value()
  require min(node_count(better.tree), node_count(worse.tree)) <= Int.max_value()
  claim if better.score(problem) <= worse.score(problem) {
    better.rank(problem.costs) <= worse.rank(problem.costs)
  }

  edits_have_nodes(problem, better)
}

proof fn edits_have_nodes(problem: chart.Problem, other: Correction) {
  require solves(problem, other)
  claim edit_count(other.steps) <= problem.input.size + node_count(other.tree)

  steps.edits_have_tokens(other.steps)
  tree.leaves_are_nodes([other.tree])
}

spec fn is_listable(scope: Scope, found: Repair, max_nodes: NodeLimit) -> Bool {
  is_honest_with(
    scope.problem.grammar, scope.problem.input, scope.problem.costs, found, scope.problem.spellings,
  )
    and found.cost <= scope.max_cost
    and node_count(found.tree) <= max_nodes
}

spec fn are_listable(scope: Scope, repairs: [Repair], max_nodes: NodeLimit) -> Bool {
  are_ranked(scope.problem.costs, repairs)
    and every found in repairs { is_listable(scope, found, max_nodes) }
}

spec fn is_first(scope: Scope, first: Repair, max_nodes: NodeLimit) -> Bool {
  is_listable(scope, first, max_nodes)
    and first.correction().score(scope.problem) == chart.best_score(scope.problem, scope.layers)
}

spec fn stands_for(scope: Scope, listed: Repair, found: Derivation) -> Bool {
  opaque

  listed.words(scope) == found.reading.words
    and listed.correction().score(scope.problem) <= found.score
    and solves(scope.problem, listed.correction())
    and node_count(listed.tree) <= Int.max_value()
}

// The repairs are the first one and what the search has found.
spec fn mirrors(scope: Scope, repairs: [Repair], known: [Frozen<Derivation>]) -> Bool {
  opaque

  (every found in known {
    any listed in repairs { stands_for(scope, listed, found.value) }
  })
    and every at in 1..repairs.size {
      any found in known { stands_for(scope, repairs[at], found.value) }
    }
}

spec fn lists_all_below(scope: Scope, repairs: [Repair], bound: score.Score) -> Bool {
  every other: Correction {
    if solves(scope.problem, other) and other.score(scope.problem) < bound {
      is_listed(scope.problem.costs, repairs, other)
    }
  }
}

proof fn lists_all(
  scope: Scope,
  search: Search,
  known: [Frozen<Derivation>],
  repairs: [Repair],
  bound: score.Score,
) {
  require search.is_valid(scope), mirrors(scope, repairs, known), bound <= search.floor(scope)
  require every found in search.found(scope) { known.has(found) or bound <= found.score }
  claim lists_all_below(scope, repairs, bound)

  prove every other: Correction {
    if solves(scope.problem, other) and other.score(scope.problem) < bound {
      is_listed(scope.problem.costs, repairs, other)
    }
  } by {
    searches.misses_none(scope, search, other.steps, other.tree)
    words = scope.vocabulary.words_for(target(other.steps))
    if known.first_where(
      each => each.reading.words == words and each.score <= other.score(scope.problem)
    ) is some(found) {
      if repairs.first_where(each => stands_for(scope, each, found.value)) is some(listed) {
        reading.words_tell_apart(
          scope.vocabulary,
          found.reading,
          listed.tokens,
          target(other.steps),
        )
        ranks_like_scores(scope.problem, listed.correction(), other)
      }
    }
  }
}

// It's the best correction that reads like none of the repairs.
spec fn is_next(scope: Scope, repairs: [Repair], next: Correction) -> Bool {
  costs = scope.problem.costs
  solves(scope.problem, next)
    and total_cost(costs, next.steps) <= scope.max_cost
    and is_new(repairs, next)
    and lists_all_below(scope, repairs, next.score(scope.problem))
    and every listed in repairs {
      listed.correction().score(scope.problem) <= next.score(scope.problem)
    }
}

proof fn comes_next(
  scope: Scope,
  search: Search,
  known: [Frozen<Derivation>],
  repairs: [Repair],
  max_nodes: NodeLimit,
  found: Frozen<Derivation>,
) {
  spec next = correction_in(found.draft)

  require search.is_valid(scope),
    search.found(scope) == known + [found],
    mirrors(scope, repairs, known)
  require repairs.size > 0, is_first(scope, repairs[0], max_nodes)

  claim is_whole(scope, found.value)
    and (found.score.nodes > max_nodes) == (node_count(next.tree) > max_nodes)
  claim every earlier in known { earlier.reading.words != found.reading.words }
  claim if found.reading.words == repairs[0].words(scope) {
    mirrors(scope, repairs, known + [found])
  } else {
    is_next(scope, repairs, next)
  }

  prove search.found(scope)[known.size] == found
  prove derivation.is_sound(scope.problem, scope.vocabulary, found.value)
    and found.goal == scope.root()
  prove is_whole(scope, found.value)
  prove every earlier in known {
    earlier.reading.words != found.reading.words and earlier.score <= found.score
  }

  edits_have_nodes(scope.problem, next)
  scopes.has_chart(scope)
  cheapest.none_scores_less(scope.problem, scope.layers, next.steps, next.tree)
  if found.reading.words == repairs[0].words(scope) {
    prove stands_for(scope, repairs[0], found.value)
  } else {
    lists_all(scope, search, known, repairs, found.score)
    prove every listed in repairs {
      listed.words(scope) != found.reading.words
        and listed.correction().score(scope.problem) <= found.score
    }

    prove every listed in repairs { not read_the_same(target(next.steps), listed.tokens) } by {
      reading.words_tell_apart(scope.vocabulary, found.reading, target(next.steps), listed.tokens)
    }
  }
}

// It's a derivation of the whole input, within reach.
spec fn is_whole(scope: Scope, found: Derivation) -> Bool {
  whole = correction_in(found.draft)
  solves(scope.problem, whole)
    and found.draft.trees.size == 1
    and derivation.is_buildable(scope.problem, found)
    and found.score == whole.score(scope.problem)
    and total_cost(scope.problem.costs, whole.steps) <= scope.max_cost
    and found.reading.words == scope.vocabulary.words_for(target(whole.steps))
    and steps.fixed_in(target(whole.steps)) == steps.fixed_in(scope.problem.input)
}

proof fn may_list(
  scope: Scope,
  known: [Frozen<Derivation>],
  repairs: [Repair],
  max_nodes: NodeLimit,
  found: Frozen<Derivation>,
  next: Repair,
) {
  require mirrors(scope, repairs, known),
    are_listable(scope, repairs, max_nodes),
    is_whole(scope, found.value)
  require next.correction() == correction_in(found.draft),
    is_next(scope, repairs, next.correction())
  require describes_steps(scope.problem.costs, next), node_count(next.tree) <= max_nodes
  claim mirrors(scope, repairs + [next], known + [found])
    and are_listable(scope, repairs + [next], max_nodes)

  prove stands_for(scope, next, found.value)
  prove every listed in repairs {
    listed.correction().rank(scope.problem.costs) <= next.correction().rank(scope.problem.costs)
  }
}

spec fn stops_before(
  scope: Scope,
  repairs: [Repair],
  count: Count,
  max_nodes: NodeLimit,
  next: Correction,
) -> Bool {
  chart.Problem { grammar, input, costs, spellings, .. } = scope.problem
  solves(scope.problem, next)
    and total_cost(costs, next.steps) <= scope.max_cost
    and is_new(repairs, next)
    and (repairs.size == count
      or is_in_the_way_with(grammar, input, costs, max_nodes, repairs, next, spellings))
    and every other: Correction {
      if solves(scope.problem, other) and not is_listed(costs, repairs, other) {
        repairs.last() is some(last) and last.correction().rank(costs) <= other.rank(costs)
      }
    }
}

proof fn may_stop(
  scope: Scope,
  repairs: [Repair],
  count: Count,
  max_nodes: NodeLimit,
  next: Correction,
) {
  require are_listable(scope, repairs, max_nodes), repairs.size > 0, is_next(scope, repairs, next)
  require repairs.size == count or node_count(next.tree) > max_nodes
  claim stops_before(scope, repairs, count, max_nodes, next)

  costs = scope.problem.costs
  last = repairs[repairs.size - 1].correction()
  prove every other: Correction {
    if solves(scope.problem, other) and not is_listed(costs, repairs, other) {
      last.rank(costs) <= other.rank(costs)
        and (node_count(other.tree) > max_nodes or next.rank(costs) <= other.rank(costs))
    }
  } by {
    ranks_like_scores(scope.problem, last, other)
  }
}
