// Examples of each rule for suggestions.

import nearest { Costs, Suggestions, TooLarge, repair, suggest }
import /test/samples { chain_rules, doubling_rules, formula, grammar_of, sums, texts_of, tokens_of }
import ./model { node_count }

const free = Costs { insert: 0, delete: 0, replace: 0 }
const billion = 1_000_000_000

fn sizes(found: Suggestions) -> List<Int> { found.repairs.map(each => node_count(each.tree)) }

test "the margin and the count each cut the list" {
  (grammar, input) = (grammar_of(sums), formula("( 1 + 2"))
  costs = Costs { insert: 1, delete: 2, replace: 3 }
  tied = suggest(grammar, input, 9, 9, costs, margin: 0)
  expect texts_of(tied).sorted() == ["( 1 ) + 2", "( 1 + 2 )"]
  expect tied.repairs[0] == repair(grammar, input, 9, costs)
  expect suggest(grammar, input, 9, 1, costs, margin: 0)
    == Suggestions { repairs: tied.repairs[..1], is_complete: false }

  wider = suggest(grammar, input, 9, billion, costs, margin: 1)
  expect texts_of(wider) == texts_of(tied) + ["1 + 2"]
  expect wider.repairs.map(each => each.cost) == [1, 1, 2]
  expect suggest(grammar, input, 9, 3, costs) == Suggestions { ..wider, is_complete: false }
}

test "a smaller tree comes first, and a list that just fits the count is complete" {
  (grammar, input) = (grammar_of(sums), formula("1 2"))
  found = suggest(grammar, input, 1, 9)
  expect texts_of(found)[..2].sorted() == ["1", "2"] and texts_of(found)[2..] == ["1 + 2"]
  expect sizes(found) == [3, 3, 7] and found.repairs[0] == repair(grammar, input, 1)
  expect suggest(grammar, input, 1, 3) == found
  expect suggest(grammar, input, 1, 9, margin: each(5, Int.max_value())) == found
  expect suggest(grammar, input, 1, 2)
    == Suggestions { repairs: found.repairs[..2], is_complete: false }
  expect suggest(grammar, input, 0, 9) == Suggestions { repairs: [], is_complete: true }
  expect texts_of(suggest(grammar, formula("1! 2"), 1, 9)) == ["1", "1 + 2"]
}

test "neither edits nor fixed marks tell suggestions apart" {
  input = formula(each("( ( 1 )", "( ( 1 )!"))
  expect texts_of(suggest(grammar_of(sums), input, 1, 9)) == ["( 1 )", "( ( 1 ) )"]
}

test "a token isn't replaced by one of its own kind" {
  found = suggest(grammar_of(sums), formula("7 +"), 2, 9)
  expect texts_of(found) == ["7", "7 + number", "number", "( 7 )"]
  expect found.repairs.map(each => each.cost) == [1, 1, 2, 2]
}

test "valid input is its own only suggestion, even if edits are free" {
  found = suggest(grammar_of(sums), formula("1 + 2"), 9, each(1, 9), free)
  expect texts_of(found) == ["1 + 2"] and found.repairs[0].edits.is_empty()
}

test "a cyclic grammar has no end of free suggestions" {
  (grammar, costs) = (grammar_of("S = S; S = S S; S = a"), Costs { insert: 0 })
  found = suggest(grammar, [], 0, 3, costs, margin: 0)
  expect texts_of(found) == ["a", "a a", "a a a", "..."] and sizes(found) == [2, 5, 8]
  expect found.repairs.all(each => each.cost == 0)
  expect suggest(grammar, [], 0, Int.max_value(), costs, max_nodes: 10) == found
}

test "a vast number of parses makes one suggestion" {
  found = suggest(grammar_of("S = S S; S = a"), tokens_of("{"a ".repeat(40)} b"), 1, 9)
  expect texts_of(found) == ["a{" a".repeat(39)}", "a{" a".repeat(40)}"]
  expect sizes(found) == [119, 122]
}

test "the list stops before a tree that's too large" {
  grammar = grammar_of("S = a; S = B; S = c; B = C; C = b")
  costs = Costs { insert_by_kind: Map.of_pairs([("a", 1), ("b", 2), ("c", 3)]) }
  expect texts_of(suggest(grammar, [], 9, 9, costs, max_nodes: 4)) == ["a", "b", "c"]
  expect texts_of(suggest(grammar, [], 9, 9, costs, max_nodes: 3)) == ["a", "..."]
  expect suggest(grammar, [], 9, 9, costs, max_nodes: 1) fails TooLarge { max_nodes: 1 }
}

test "a suggestion that isn't listed is never built" {
  rules = "S = b; S = A0 a; S = a A0; {doubling_rules(each(40, 57, 58, 200), "X")}; X = a; X = c"
  expect texts_of(suggest(grammar_of(rules), [], 0, billion, free)) == ["b", "..."]
  expect texts_of(suggest(grammar_of(rules), [], 0, 1, free, max_nodes: 1 << 56)) == ["b", "..."]
}

test "a huge parse of a listed suggestion doesn't stop the list" {
  grammar = grammar_of("S = a A0 b; S = a b; S = a b c; {doubling_rules(each(20, 200), "")}")
  expect texts_of(suggest(grammar, tokens_of("a"), 9, 9)) == ["a b", "a b c"]
}

test "the largest costs don't overflow" {
  most = Int.max_value()
  costs = Costs { insert: most, insert_by_kind: Map.of_pairs([("a", 1)]) }
  grammar = grammar_of("S = a; S = b; S = a b; S = b b b")
  expect texts_of(suggest(grammar, [], most, most, costs, margin: most)) == ["a", "b"]
}

test "a later tree may be deeper than the call stack" {
  set_time_limit(120s)
  found = suggest(grammar_of("{chain_rules(99_999, "a")}; A99999 = b"), [], 1, 9)
  expect found.is_complete
  expect found.repairs.map(each => "{each.tree}".count("[")) == [100_000, 100_000]
}
