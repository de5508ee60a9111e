// Why the chart's correction keeps the claims of `repair`, and the list that's made from a search
// keeps those of `suggest`. A search knows corrections by their words and scores, and those claims
// by their tokens and ranks.

part of nearest

spec fn correction_in(draft: trace.Draft) -> Correction {
  Correction { steps: draft.steps, tree: draft.trees.first() else :node("", 0, []) }
}

spec fn Correction.score(self, problem: chart.Problem) -> score.Score {
  score.total_score(problem.costs, @steps, node_count(@tree))
}

spec fn Repair.words(self, scope: Scope) -> [Int] { scope.vocabulary.words_for(@tokens) }

spec fn solves(problem: chart.Problem, other: Correction) -> Bool {
  may_suggest_with(problem.given_grammar, problem.input, other, problem.spellings)
}

// The chart stands for a cheapest correction, which is what both calls begin with.
proof fn traces_the_best(problem: chart.Problem, layers: [chart.Layer]) {
  spec best = correction_in(trace.best_draft(problem, layers))
  spec least = chart.best_score(problem, layers)

  require trace.is_traceable(problem, layers), not problem.is_tidy()

  // No correction scores less than the chart says.
  claim every other: Correction {
    if is_correction(problem.given_grammar, problem.input, other.steps, other.tree) {
      least <= other.score(problem)
        and edit_count(other.steps) <= problem.input.size + node_count(other.tree)
    }
  } by {
    cheapest_proofs.none_scores_less(problem, layers, other.steps, other.tree)
    edits_have_nodes(problem, other)
  }

  // If the input is valid, keeping all of it is a correction with no cost and no edits.
  claim every parse: Tree {
    if is_parse_of(problem.given_grammar, problem.input, parse) {
      least <= score.score_for(0, 0, node_count(parse))
    }
  } by {
    all_kept = problem.input.map(token => Step.keep(token))
    steps.keeping_all(problem.costs, problem.input, all_kept)
    cheapest_proofs.none_scores_less(problem, layers, all_kept, parse)
  }

  // The one that's traced scores just what the chart says.
  claim if least < problem.too_high {
    solves(problem, best)
      and least == best.score(problem)
      and trace.best_draft(problem, layers).trees.size == 1
      and steps.fixed_in(target(best.steps)) == steps.fixed_in(problem.input)
      and if edit_count(best.steps) == 0 {
        is_parse_of(problem.given_grammar, problem.input, best.tree)
      }
  } by {
    trace.best_is_correction(problem, layers)
    steps.no_edits_change_nothing(best.steps)
  }
}

// Scores stop counting, but that can't mislead if one of two trees is within some limit.
proof fn ranks_like_scores(problem: chart.Problem, better: Correction, worse: Correction) {
  require solves(problem, better), solves(problem, worse)
  require total_cost(problem.costs, better.steps) <= Int.max_value()
  require min(node_count(better.tree), node_count(worse.tree)) <= Int.max_value()
  claim if better.score(problem) <= worse.score(problem) {
    better.rank(problem.costs) <= worse.rank(problem.costs)
  }

  edits_have_nodes(problem, better)
}

proof fn edits_have_nodes(problem: chart.Problem, other: Correction) {
  require is_correction(problem.given_grammar, problem.input, other.steps, other.tree)
  claim edit_count(other.steps) <= problem.input.size + node_count(other.tree)

  steps.edits_have_tokens(other.steps)
  tree.leaves_are_nodes([other.tree])
}

spec fn is_listable(problem: chart.Problem, limits: Limits, found: Repair) -> Bool {
  is_honest_with(problem.given_grammar, problem.input, problem.costs, found, problem.spellings)
    and found.cost <= limits.reach
    and node_count(found.tree) <= limits.max_nodes
}

// They're in order, and whatever they leave out is no better than the last.
spec fn are_best(problem: chart.Problem, limits: Limits, repairs: [Repair]) -> Bool {
  0 < repairs.size <= limits.count
    and are_ranked(problem.costs, repairs)
    and (every found in repairs { is_listable(problem, limits, found) })
    and every other: Correction {
      if solves(problem, other) and not is_listed(problem.costs, repairs, other) {
        repairs[repairs.size - 1].correction().rank(problem.costs) <= other.rank(problem.costs)
      }
    }
}

// Nothing that's claimed of a list depends on the grammar's rows.
proof fn asks_the_same(
  problem: chart.Problem,
  tidy: chart.Problem,
  limits: Limits,
  repairs: [Repair],
) {
  require identical(tidy.given_grammar, problem.given_grammar)
  require tidy.input == problem.input,
    identical(tidy.costs, problem.costs),
    identical(tidy.spellings, problem.spellings)
  claim are_best(tidy, limits, repairs) == are_best(problem, limits, repairs)
  claim lists_all_below(tidy, repairs, just_over(limits.reach))
    == lists_all_below(problem, repairs, just_over(limits.reach))
  claim every next: Correction {
    stops_before(tidy, limits, repairs, next) == stops_before(problem, limits, repairs, next)
  }
}

proof fn knows_all(scope: Scope) {
  claim every other: Correction {
    if solves(scope.problem, other) { scope.vocabulary.knows_all(target(other.steps)) }
  } by {
    derivation.knows_corrections(scope.problem, scope.vocabulary, other.steps, other.tree)
  }
}

spec fn has_words(scope: Scope, repairs: [Repair], words: [Int]) -> Bool {
  any found in repairs { found.words(scope) == words }
}

// A list has the best correction for each reading that it has.
proof fn lists_by_words(scope: Scope, limits: Limits, repairs: [Repair], other: Correction) {
  spec words = scope.vocabulary.words_for(target(other.steps))

  require are_best(scope.problem, limits, repairs), solves(scope.problem, other)

  claim if has_words(scope, repairs, words) {
    is_listed(scope.problem.costs, repairs, other)
  } else {
    is_new(repairs, other)
  }

  knows_all(scope)
  prove every found in repairs {
    (found.words(scope) == words) == read_the_same(found.tokens, target(other.steps))
      and read_the_same(found.tokens, target(other.steps))
        == read_the_same(target(other.steps), found.tokens)
  }
}

spec fn are_readings_of(scope: Scope, repairs: [Repair], readings: Readings) -> Bool {
  (every found in repairs { readings.added.has(found.words(scope)) })
    and every words in readings.added { has_words(scope, repairs, words) }
}

// The readings are those of the repairs, and have all that the search has found.
spec fn mirrors(
  scope: Scope,
  repairs: [Repair],
  listed: Readings,
  known: [Frozen<Derivation>],
) -> Bool {
  are_readings_of(scope, repairs, listed)
    and every found in known { listed.added.has(found.reading.words) }
}

spec fn lists_all_below(problem: chart.Problem, repairs: [Repair], bound: score.Score) -> Bool {
  every other: Correction {
    if solves(problem, other) and other.score(problem) < bound {
      is_listed(problem.costs, repairs, other)
    }
  }
}

proof fn lists_all(
  scope: Scope,
  limits: Limits,
  search: Search,
  known: [Frozen<Derivation>],
  repairs: [Repair],
  listed: Readings,
  bound: score.Score,
) {
  require search.is_valid(scope),
    mirrors(scope, repairs, listed, known),
    bound <= search.floor(scope)
  require are_best(scope.problem, limits, repairs)
  require every found in search.found(scope) { known.has(found) or bound <= found.score }
  claim lists_all_below(scope.problem, repairs, bound)

  prove every other: Correction {
    if solves(scope.problem, other) and other.score(scope.problem) < bound {
      is_listed(scope.problem.costs, repairs, other)
    }
  } by {
    searches.misses_none(scope, search, other.steps, other.tree)
    lists_by_words(scope, limits, repairs, other)
  }
}

// The repairs read differently, so if they're as many as the grammar has, none is missing.
proof fn lists_every_reading(scope: Scope, limits: Limits, repairs: [Repair], all: Census) {
  spec grammar = scope.problem.grammar()

  require are_best(scope.problem, limits, repairs), all.count == repairs.size
  require census.has_sentences(grammar, scope.vocabulary, all)

  claim lists_all_below(scope.problem, repairs, just_over(limits.reach))

  knows_all(scope)
  prove every found in repairs { all.readings.has(found.words(scope)) }

  prove every at, later in repairs {
    every earlier in repairs[..at] { later.words(scope) != earlier.words(scope) }
  } by {
    reading.words_tell_apart(scope.vocabulary, later.tokens, earlier.tokens)
  }

  pigeonhole(repairs, found => found.words(scope), all.readings)
  prove every other: Correction {
    if solves(scope.problem, other) { is_listed(scope.problem.costs, repairs, other) }
  } by {
    prove all.readings.has(scope.vocabulary.words_for(target(other.steps)))
    lists_by_words(scope, limits, repairs, other)
  }
}

// It's the best correction that reads like none of the repairs.
spec fn is_next(
  problem: chart.Problem,
  limits: Limits,
  repairs: [Repair],
  next: Correction,
) -> Bool {
  solves(problem, next)
    and total_cost(problem.costs, next.steps) <= limits.reach
    and is_new(repairs, next)
    and lists_all_below(problem, repairs, next.score(problem))
}

proof fn comes_next(
  scope: Scope,
  limits: Limits,
  search: Search,
  known: [Frozen<Derivation>],
  repairs: [Repair],
  listed: Readings,
  found: Frozen<Derivation>,
) {
  spec next = correction_in(found.draft)

  require search.is_valid(scope),
    search.found(scope) == known + [found],
    mirrors(scope, repairs, listed, known)
  require are_best(scope.problem, limits, repairs), limits.reach == scope.reach

  claim is_whole(scope, found.value)
    and (found.score.nodes > limits.max_nodes) == (node_count(next.tree) > limits.max_nodes)
  claim if listed.added.has(found.reading.words) {
    known.size < repairs.size
  } else {
    is_next(scope.problem, limits, repairs, next)
  }

  prove search.found(scope)[known.size] == found
  prove derivation.is_sound(scope.problem, scope.vocabulary, found.value)
    and found.goal == scope.root()
  prove is_whole(scope, found.value)
  edits_have_nodes(scope.problem, next)
  if listed.added.has(found.reading.words) {
    pigeonhole(
      search.found(scope),
      each => rankings.words_of(each),
      repairs.map(each => each.words(scope)),
    )
  } else {
    lists_all(scope, limits, search, known, repairs, listed, found.score)
    lists_by_words(scope, limits, repairs, next)
  }
}

// It's a derivation of the whole input, within reach.
spec fn is_whole(scope: Scope, found: Derivation) -> Bool {
  whole = correction_in(found.draft)
  solves(scope.problem, whole)
    and found.draft.trees.size == 1
    and derivation.is_buildable(scope.problem, found)
    and found.score == whole.score(scope.problem)
    and total_cost(scope.problem.costs, whole.steps) <= scope.reach
    and found.reading.words == scope.vocabulary.words_for(target(whole.steps))
    and steps.fixed_in(target(whole.steps)) == steps.fixed_in(scope.problem.input)
}

proof fn may_list(
  scope: Scope,
  limits: Limits,
  repairs: [Repair],
  found: Frozen<Derivation>,
  next: Repair,
) {
  spec problem = scope.problem

  require are_best(problem, limits, repairs),
    is_whole(scope, found.value),
    repairs.size < limits.count
  require next.correction() == correction_in(found.draft),
    is_next(problem, limits, repairs, next.correction())
  require describes_steps(problem.costs, next), node_count(next.tree) <= limits.max_nodes

  claim are_best(problem, limits, repairs + [next]) and next.words(scope) == found.reading.words

  prove is_listable(problem, limits, next)
    and not is_listed(problem.costs, repairs, next.correction())
}

spec fn stops_before(
  problem: chart.Problem,
  limits: Limits,
  repairs: [Repair],
  next: Correction,
) -> Bool {
  chart.Problem { given_grammar: grammar, input, costs, spellings, .. } = problem
  solves(problem, next)
    and total_cost(costs, next.steps) <= limits.reach
    and is_new(repairs, next)
    and (repairs.size == limits.count
      or is_in_the_way_with(grammar, input, costs, limits.max_nodes, repairs, next, spellings))
}

proof fn may_stop(problem: chart.Problem, limits: Limits, repairs: [Repair], next: Correction) {
  require is_next(problem, limits, repairs, next)
  require repairs.size == limits.count or node_count(next.tree) > limits.max_nodes
  claim stops_before(problem, limits, repairs, next)

  prove every other: Correction {
    if solves(problem, other) and not is_listed(problem.costs, repairs, other) {
      node_count(other.tree) > limits.max_nodes
        or next.rank(problem.costs) <= other.rank(problem.costs)
    }
  } by {
    if node_count(other.tree) <= limits.max_nodes { ranks_like_scores(problem, next, other) }
  }
}
