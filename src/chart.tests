import ./samples { arithmetic, brackets, grammar_of, tokens_of }

// The cost and the number of edits that the chart gives for the whole input.
fn best(rules: Str, text: Str, costs: Costs = Costs {}, max_cost: Cost = 9) -> (u64, u64)? {
  grammar = grammar_of(rules)
  input = tokens_of(text)
  problem = Problem(grammar, input, costs, max_cost, Map())
  score = fill(problem)[input.size][grammar.start_row].scores[0]
  if score < problem.too_high { (score.cost, score.edits) } else { none }
}

test "the score counts the errors" {
  expect best(arithmetic, "n + n * ( n + n )") == (0, 0)
  expect best(arithmetic, "n + * n") == (1, 1)
  expect best(arithmetic, "( ( n + + n") == (2, 2)  // ( ( n ) + n )
  expect best(arithmetic, "") == (1, 1)
  expect best(brackets, "") == (0, 0)
  expect best(brackets, "x y z") == (3, 3)
}

test "a lower cost beats fewer edits, and fewer edits break a tie" {
  expect best("S = a", "b", Costs { replace: 3 }) == (2, 2)
  expect best("S = a", "b", Costs { replace: 2 }) == (2, 1)
}

test "the limit itself is within the limit" {
  expect best("S = a b c", "", max_cost: 3) == (3, 3)
  expect best("S = a b c", "", max_cost: 2) is none
}

test "a fixed token has to stay" {
  expect best("S = a; S = b c c c", "b") == (1, 1)
  expect best("S = a; S = b c c c", "b!") == (3, 3)
  expect best("S = a", "b!", max_cost: Int.max_value()) is none
}

test "rules may form a cycle, and may never end" {
  expect best("S = A; A = B; B = S; B = S S; A = a; S =", "a a b") == (1, 1)
  expect best("S = S; S = a S", "a") is none
}

// The tidy chart's cost for a token of kind "a" from all of the text, if it has one.
fn tidy_cost(text: Str, costs: Costs = Costs {}) -> u64? {
  (grammar, input) = (grammar_of("S = a"), tokens_of(text))
  problem = Problem(grammar, input, costs, 99, Map()).tidied()
  score = fill(problem)[input.size][problem.grammar().body_rows[0]].scores[0]
  if score < problem.too_high { score.cost } else { none }
}

test "a tidy chart only deletes tokens to get to a better one" {
  expect tidy_cost("") == 1 and tidy_cost("x") == 1 and tidy_cost("x y a") == 2
  expect tidy_cost(each("x y", "a x", "a x a")) is none
  expect tidy_cost("a x a!") == 2

  costs = Costs { replace: 5, replace_by_kinds: Map.of_pairs([(("y", "a"), 2)]) }
  expect tidy_cost("x x y", costs) == 4 and tidy_cost("y x y", costs) is none
}

test "a tidy chart has the same score for the whole input" {
  grammar = grammar_of(each(arithmetic, brackets, "S = S S; S = S; S = n", "S ="))
  input = tokens_of(each("", "x x n x + x x", "x ( x! ) ) x", "n n! n ( n"))
  costs = each(Costs {}, Costs { insert: 0, replace: 3 }, Costs { delete: 0 })
  plain = Problem(grammar, input, costs, 9, Map())
  tidy = plain.tidied()
  expect fill(tidy)[input.size][tidy.grammar().start_row].scores[0]
    == fill(plain)[input.size][grammar.start_row].scores[0]
}
