// Examples of each rule for suggestions.

import nearest { Costs, Suggestions, Token, TooLarge, repair, suggest }
import /src/samples {
  chain_rules, doubling_rules, formula, formulas, grammar_of, passage, sums, texts_of, tokens_of,
}
import ./model { node_count }

const free = Costs { insert: 0, delete: 0, replace: 0 }
const billion = 1_000_000_000

fn sizes(found: Suggestions) -> List<Int> { found.repairs.map(each => node_count(each.tree)) }

fn costs_of(found: Suggestions) -> List<Int> { found.repairs.map(each => each.cost) }

test "the margin and the count each cut the list" {
  (grammar, input) = (grammar_of(sums), formula("( 1 + 2"))
  costs = Costs { insert: 1, delete: 2, replace: 3 }
  tied = suggest(grammar, input, 9, 9, costs, margin: 0)
  expect texts_of(tied).sorted() == ["( 1 ) + 2", "( 1 + 2 )"]
  expect tied.repairs[0] == repair(grammar, input, 9, costs)
  expect suggest(grammar, input, 9, 1, costs, margin: 0)
    == Suggestions { repairs: tied.repairs[..1], is_complete: false }

  wider = suggest(grammar, input, 9, billion, costs, margin: 1)
  expect texts_of(wider) == texts_of(tied) + ["1 + 2"]
  expect costs_of(wider) == [1, 1, 2]
  expect suggest(grammar, input, 9, 3, costs) == Suggestions { ..wider, is_complete: false }
}

test "a smaller tree comes first, and a list that just fits the count is complete" {
  (grammar, input) = (grammar_of(sums), formula("1 2"))
  found = suggest(grammar, input, 1, 9)
  expect texts_of(found)[..2].sorted() == ["1", "2"] and texts_of(found)[2..] == ["1 + 2"]
  expect sizes(found) == [3, 3, 7] and found.repairs[0] == repair(grammar, input, 1)
  expect suggest(grammar, input, 1, 3) == found
  expect suggest(grammar, input, 1, 9, margin: each(5, Int.max_value())) == found
  expect suggest(grammar, input, 1, 2)
    == Suggestions { repairs: found.repairs[..2], is_complete: false }
  expect suggest(grammar, input, 0, 9) == Suggestions { repairs: [], is_complete: true }
  expect texts_of(suggest(grammar, formula("1! 2"), 1, 9)) == ["1", "1 + 2"]
}

test "neither edits nor fixed marks tell suggestions apart" {
  input = formula(each("( ( 1 )", "( ( 1 )!"))
  expect texts_of(suggest(grammar_of(sums), input, 1, 9)) == ["( 1 )", "( ( 1 ) )"]
}

test "a token isn't replaced by one of its own kind" {
  found = suggest(grammar_of(sums), formula("7 +"), 2, 9)
  expect texts_of(found) == ["7", "7 + number", "number", "( 7 )"]
  expect costs_of(found) == [1, 1, 2, 2]
}

test "valid input is its own only suggestion, even if edits are free" {
  found = suggest(grammar_of(sums), formula("1 + 2"), 9, each(1, 9), free)
  expect texts_of(found) == ["1 + 2"] and found.repairs[0].edits.is_empty()
}

test "a cyclic grammar has no end of free suggestions" {
  (grammar, costs) = (grammar_of("S = S; S = S S; S = a"), Costs { insert: 0 })
  found = suggest(grammar, [], 0, 3, costs, margin: 0)
  expect texts_of(found) == ["a", "a a", "a a a", "..."] and sizes(found) == [2, 5, 8]
  expect found.repairs.all(each => each.cost == 0)
  expect suggest(grammar, [], 0, Int.max_value(), costs, max_nodes: 10) == found
}

test "a vast number of parses makes one suggestion" {
  found = suggest(grammar_of("S = S S; S = a"), tokens_of("{"a ".repeat(40)} b"), 1, 9)
  expect texts_of(found) == ["a{" a".repeat(39)}", "a{" a".repeat(40)}"]
  expect sizes(found) == [119, 122]
}

test "the list stops before a tree that's too large" {
  grammar = grammar_of("S = a; S = B; S = c; B = C; C = b")
  costs = Costs { insert_by_kind: Map.of_pairs([("a", 1), ("b", 2), ("c", 3)]) }
  expect texts_of(suggest(grammar, [], 9, 9, costs, max_nodes: 4)) == ["a", "b", "c"]
  expect texts_of(suggest(grammar, [], 9, 9, costs, max_nodes: 3)) == ["a", "..."]
  expect suggest(grammar, [], 9, 9, costs, max_nodes: 1) fails TooLarge { max_nodes: 1 }
}

// The second suggestion has 2^(levels + 2) + 1 nodes, and takes 2^levels + 1 edits. It's last
// within the largest limit at 60 levels, and first over it at 61. A score stops counting its nodes
// at 62, and its edits at 64.
test "a suggestion that isn't listed is never built" {
  levels = each(40, 60, 61, 62, 63, 64, 200)
  grammar = grammar_of("S = b; S = A0 a; S = a A0; {doubling_rules(levels, "X")}; X = a; X = c")
  largest_limit = Int.max_value()
  expect texts_of(suggest(grammar, [], 0, billion, free)) == ["b", "..."]
  expect texts_of(suggest(grammar, [], 0, 1, free, max_nodes: largest_limit)) == ["b", "..."]
  if levels > 60 {
    expect texts_of(suggest(grammar, [], 0, billion, free, max_nodes: largest_limit))
      == ["b", "..."]
  }
}

test "a huge parse of a listed suggestion doesn't stop the list" {
  grammar = grammar_of("S = a A0 b; S = a b; S = a b c; {doubling_rules(each(20, 200), "")}")
  expect texts_of(suggest(grammar, tokens_of("a"), 9, 9)) == ["a b", "a b c"]
}

test "the largest costs don't overflow" {
  most = Int.max_value()
  costs = Costs { insert: most, insert_by_kind: Map.of_pairs([("a", 1)]) }
  grammar = grammar_of("S = a; S = b; S = a b; S = b b b")
  expect texts_of(suggest(grammar, [], most, most, costs, margin: most)) == ["a", "b"]
}

test "a later tree may be deeper than the call stack" {
  set_time_limit(120s)
  found = suggest(grammar_of("{chain_rules(99_999, "a")}; A99999 = b"), [], 1, 9)
  expect found.is_complete
  expect found.repairs.map(each => "{each.tree}".count("[")) == [100_000, 100_000]
}

test "fewer edits come before a smaller tree" {
  costs = Costs { insert_by_kind: Map.of_pairs([("z", 2)]) }
  found = suggest(grammar_of("S = x y; S = Z; Z = W; W = z"), [], 9, 9, costs)
  expect texts_of(found) == ["z", "x y"] and costs_of(found) == [2, 2] and sizes(found) == [4, 3]
}

fn one_and_two(is_fixed: Bool) -> List<Token> {
  [Token { kind: "n", text: "1", is_fixed }, Token { kind: "n", text: "2", is_fixed }]
}

test "a list is complete without the readings that no edits reach" {
  found = suggest(grammar_of("S = n + n"), one_and_two(is_fixed: false), 1000, 99)
  texts = texts_of(found)
  expect costs_of(found) == [1, 2, 2, 3, 3, 4]
  expect texts[0] == "1 + 2" and texts[5..] == ["n + n"]
  expect texts[1..3].sorted() == ["1 + n", "n + 2"] and texts[3..5].sorted() == ["2 + n", "n + 1"]
}

test "fixed tokens can leave just one of a grammar's readings" {
  found = suggest(grammar_of("S = n + n"), one_and_two(is_fixed: true), 1000, 99)
  expect texts_of(found) == ["1 + 2"]
  expect found.repairs[0].edits.map(change => "{change}") == [`insert "+" at 1`]
}

// There are so many ways to edit this that the search gives way to one of a tidy chart.
fn prose() -> List<Token> { passage(300).map(text => Token { kind: "word", text }) }

test "a fixed token and a spelling hold in a list for long prose" {
  set_time_limit(120s)
  var input = prose()
  input.insert(150, Token { kind: "n", text: "7", is_fixed: true })
  found = suggest(grammar_of(formulas), input, 1000, 5, spellings: Map.of_pairs([("n", "0")]))
  texts = texts_of(found)
  expect costs_of(found) == [300, 300, 300, 300, 300]
  expect texts[0] == "7" and texts[5..] == ["..."]
  expect texts[1..5].sorted() == ["0 * 7", "0 / 7", "7 * 0", "7 / 0"]
}

test "a list for long prose stops before a tree that's too large" {
  set_time_limit(120s)
  texts = texts_of(suggest(grammar_of(formulas), prose(), 1000, 10, max_nodes: 8))
  expect texts[0] == "n" and texts[1..3].sorted() == ["n * n", "n / n"] and texts[3..] == ["..."]
}
