import ./building { piece_of }
import ./samples { grammar_of, tokens_of }
import ./steps { Costs }

// Every derivation of a goal. The grammar mustn't be recursive.
fn derivations(problem: Problem, goal: Goal) -> List<Derivation> {
  ways_of(problem, goal).flat_map(way => {
    var choices = [List<Frozen<Derivation>>()].map(parts => parts)
    for subgoal in trace.subgoals_of(problem, goal, way) {
      choices = derivations(problem, subgoal)
        .flat_map(next => choices.map(parts => parts + [Frozen.of(next)]))
    }

    choices.map(parts => Derivation(problem, vocabulary_of(problem), goal, way, parts))
  })
}

test "the ways lead to every correction, each with its score" {
  grammar = grammar_of("S = a; S =")
  input = tokens_of("x")
  costs = Costs { insert: 1, delete: 2, replace: 4 }
  problem = Problem(grammar, input, costs, 9, Map())
  found = derivations(problem, Goal { row: grammar.start_row, start: 0, size: 1 })
  (a, x) = (Token("a"), Token("x"))

  // The empty rule can delete the token from either end.
  expect found.map(each => piece_of(problem, each).steps.into_list()) == [
    [:replace(x, a)],
    [:insert(a), :delete(x)],
    [:delete(x), :insert(a)],
    [:delete(x)],
    [:delete(x)],
  ]
  expect found.map(each => "{piece_of(problem, each).trees[0]}")
    == ["S[a]", "S[a]", "S[a]", "S[]", "S[]"]
  expect found.map(each => (Int(each.score.cost), each.score.edits, each.score.nodes))
    == [(4, 1, 2), (3, 2, 2), (3, 2, 2), (2, 1, 1), (2, 1, 1)]

  var seen = readings.Readings()
  expect found.map(each => seen.add(each.reading)) == [true, false, false, true, false]
}
