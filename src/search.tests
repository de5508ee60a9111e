import ./chart { Problem }
import ./samples { grammar_of, tokens_of }
import ./steps { Cost, Costs }

// The trees of up to five derivations.
fn searched(rules: Str, text: Str, max_cost: Cost, costs: Costs = Costs {}) -> List<Text> {
  grammar = grammar_of(rules)
  input = tokens_of(text)
  problem = Problem(grammar, input, costs, max_cost, Map())
  layers = chart.fill(problem)
  scope = Scope(problem, layers, max_cost)
  var search = Search(scope), trees = List<Text>()
  while trees.size < 5 and search.next(scope, none) is :found(found) {
    trees.push("{found.piece(problem).trees[0]}")
  }

  trees
}

test "each reading comes once, from the best to the worst, until the limit" {
  expect searched("S = a S; S =", "a a", 2)
    == ["S[a S[a S[]]]", "S[a S[]]", "S[a S[a S[a S[]]]]", "S[]", "S[a S[a S[a S[a S[]]]]]"]
  expect searched("S = a S; S =", "a a", 1).size == 3
  expect searched("S = a", "b", 0).is_empty()
}

test "a cycle that adds no tokens is exhausted" {
  expect searched("S = A; A = S; A = S E; E = E E; E =; S = a", "", 9) == ["S[a]"]
}

test "endless free insertions don't hold up a search that can't use them" {
  costs = Costs { insert: 0, insert_by_kind: Map.of_pairs([("c", 5)]) }
  expect searched("S = b; S = A c; A = A a; A =", "", 4, costs) == ["S[b]"]
}
