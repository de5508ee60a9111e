import ./building { piece_of }
import ./chart { Problem }
import ./samples { grammar_of, tokens_of }
import ./steps { Cost, Costs }

// The trees of up to five derivations.
fn searched(rules: Str, text: Str, max_cost: Cost, costs: Costs = Costs {}) -> List<Text> {
  trees_for(Problem(grammar_of(rules), tokens_of(text), costs, max_cost, Map()), max_cost)
}

fn trees_for(problem: Problem, max_cost: Cost) -> List<Text> {
  layers = chart.fill(problem)
  scope = Scope(problem, layers, max_cost)
  var search = Search(scope), trees = List<Text>()
  while trees.size < 5 and search.next(scope, none) is :found(found) {
    trees.push("{piece_of(problem, found.value).trees[0]}")
  }

  trees
}

test "each reading comes once, from the best to the worst, until the limit" {
  expect searched("S = a S; S =", "a a", 2)
    == ["S[a S[a S[]]]", "S[a S[]]", "S[a S[a S[a S[]]]]", "S[]", "S[a S[a S[a S[a S[]]]]]"]
  expect searched("S = a S; S =", "a a", 1).size == 3
  expect searched("S = a", "b", 0).is_empty()
}

test "a cycle that adds no tokens is exhausted" {
  expect searched("S = A; A = S; A = S E; E = E E; E =; S = a", "", 9) == ["S[a]"]
}

test "endless free insertions don't hold up a search that can't use them" {
  costs = Costs { insert: 0, insert_by_kind: Map.of_pairs([("c", 5)]) }
  expect searched("S = b; S = A c; A = A a; A =", "", 4, costs) == ["S[b]"]
}

// The one tree that a tidy chart has for valid input.
fn tidy_tree(rules: Str, text: Str) -> Text {
  (grammar, input, costs) = (grammar_of(rules), tokens_of(text), Costs {})
  trees_for(Problem(grammar, input, costs, 0, Map()).tidied(), 0).join(" or ")
}

test "in a tidy chart, operators group to the left" {
  rules = "E = E + E; E = - E; E = E ?; E = n"
  expect tidy_tree(rules, "n + n + n") == "E[E[E[n] + E[n]] + E[n]]"
  expect tidy_tree(rules, "- n + - n ?") == "E[E[E[- E[n]] + E[- E[n]]] ?]"
  expect tidy_tree("S = S S; S = S; S = a", "a a a") == "S[S[S[a] S[a]] S[a]]"
}

test "a rule that only begins like a right-recursive one may still group to the right" {
  expect tidy_tree("S = E + E ?; E = E + E; E = E * E; E = n", "n + n * n ?")
    == "S[E[n] + E[E[n] * E[n]] ?]"
}

test "an operator with a name of its own groups to the left too" {
  rules = "E = Sum; E = n; E = E ?; Sum = E + E"
  expect tidy_tree(rules, "n + n + n ?") == "E[E[Sum[E[Sum[E[n] + E[n]]] + E[n]]] ?]"
}

test "it keeps its grouping if its name has another use, or a rule that isn't an operator" {
  rules = "E = Sum; E = n; Sum = E + E; Sum = E * E"
  expect tidy_tree("S = ( Sum ); {rules}; Sum = x", "( n + x )") == "S[( Sum[E[n] + E[Sum[x]]] )]"
  expect tidy_tree("S = ( Neg ); E = Neg; E = n; E = E ?; Neg = - E", "( - n ? )")
    == "S[( Neg[- E[E[n] ?]] )]"
  expect tidy_tree("Neg = - E; E = Neg; E = n; E = E ?", "- n ?") == "Neg[- E[E[n] ?]]"
  expect tidy_tree("{rules}; Sum = x", "n + x") == "E[Sum[E[n] + E[Sum[x]]]]"
}
