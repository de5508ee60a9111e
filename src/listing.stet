// Makes the list of suggestions, by running a search until the list is full or there are no more.

part of nearest

import ./census { Census }
import ./cheapest_proofs
import ./derivation { Derivation }
import ./rankings
import ./reading { Readings }
import ./scope as scopes { Scope }
import ./score { just_over }
import ./search as searches { Search }
import ./trace

// The limits on a list. Its reach is the most that a suggestion may cost.
internal data Limits { reach: Cost, count: Count, max_nodes: NodeLimit }

// Searches the chart that gave the first suggestion. If that takes too long, it's because the same
// readings keep coming up, so a tidy chart is searched for the rest of the list.
internal fn suggestions_from(
  problem: chart.Problem,
  take layers: List<chart.Layer>,
  take first: Repair,
  limits: Limits,
  patience: Patience,
) -> Suggestions {
  proved require trace.is_traceable(problem, layers) and are_best(problem, limits, [first])
  claim terminates
  claim result.repairs.first() == old first and are_best(problem, limits, result.repairs)
  claim if result.is_complete {
    lists_all_below(problem, result.repairs, just_over(limits.reach))
  } else {
    any next: Correction { stops_before(problem, limits, result.repairs, next) }
  }

  var repairs: List<Repair> = [first]
  var ending = extend(problem, layers, limits, edit repairs, patience)
  if ending is :gave_up {
    _ = take layers  // There may not be room for both charts.
    tidy = problem.tidied()
    ending = extend(tidy, chart.fill(tidy), limits, edit repairs, none)

    // The best list for the tidy problem is the best for the first one too.
    proof asks_the_same(problem, tidy, limits, repairs)
  }

  Suggestions { repairs, is_complete: ending is :complete }
}

type Ending = complete | cut_short | gave_up

// Adds to a list that has the best few suggestions.
fn extend(
  problem: chart.Problem,
  layers: [chart.Layer],
  limits: Limits,
  edit repairs: List<Repair>,
  take patience: Patience?,
) -> Ending {
  proved require trace.is_traceable(problem, layers) and are_best(problem, limits, repairs)
  claim terminates
  claim repairs.first() == (old repairs).first() and are_best(problem, limits, repairs)
  claim match result {
    :complete => lists_all_below(problem, repairs, just_over(limits.reach))
    :cut_short => any next: Correction { stops_before(problem, limits, repairs, next) }
    :gave_up => old patience is not none
  }

  scope = Scope(problem, layers, limits.reach)
  proof knows_all(scope)

  // The search will come to these too, though maybe after others that tie with them.
  var listed = readings_of(scope, repairs), search = Search(scope)
  patience = patience.map(given => given.after(repairs[0].steps.size))
  all_readings = census.of_start(problem.grammar(), scope.vocabulary)
  loop {
    // The list keeps up with the search.
    invariant search.is_valid(scope) and mirrors(scope, repairs, listed, search.found(scope))

    // It always has the best few, so another search can carry on from it.
    invariant repairs.first() == (old repairs).first() and are_best(problem, limits, repairs)
    invariant (patience is none) == (old patience is none)
      and search.found(scope).size <= repairs.size
    decreases (limits.count - repairs.size, repairs.size - search.found(scope).size)

    if all_readings is some(all) and all.count == repairs.size {
      proof lists_every_reading(scope, limits, repairs, all)
      return :complete
    }

    spec before = search.found(scope)
    found = match search.next(scope, patience) {
      :found(found) => found
      :no_more => {
        proof lists_all(scope, limits, search, before, repairs, listed, just_over(limits.reach))
        return :complete
      }
      :gave_up => return :gave_up
    }

    proof comes_next(scope, limits, search, before, repairs, listed, found)
    if not listed.add(found.reading) { continue }
    if repairs.size == limits.count or found.score.nodes > limits.max_nodes {
      proof may_stop(problem, limits, repairs, correction_in(found.draft))
      return :cut_short
    }

    next = repair_of(problem.costs, building.piece_of(problem, found.value))
    proof may_list(scope, limits, repairs, found, next)
    patience = patience.map(given => given.after(next.steps.size))
    repairs.push(next)
  }
}

fn readings_of(scope: Scope, repairs: [Repair]) -> Readings {
  proved require every each in repairs { scope.vocabulary.knows_all(each.tokens) }
  claim are_readings_of(scope, repairs, result)

  var readings = Readings()
  for each in repairs { _ = readings.add(scope.vocabulary.reading(each.tokens)) }

  readings
}
