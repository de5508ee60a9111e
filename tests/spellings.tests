// Examples of each rule for spellings.

import nearest { Costs, Spellings, Suggestions, Token, repair, suggest }
import /src/samples { formula, grammar_of, sums, texts_of }

const zero: Spellings = Map.of_pairs([("number", "0")])

test "an inserted token's spelling shows in the edits, the steps, the tokens and the tree" {
  (grammar, input) = (grammar_of(sums), formula("7 +"))
  costs = Costs { insert: 1, delete: 5, replace: 5 }
  found = try repair(grammar, input, 9, costs, spellings: zero)
  added = Token { kind: "number", text: "0", is_fixed: false }
  expect found.cost == 1 and found.tokens == input + [added]
  expect found.steps.last() == :insert(added)
  expect found.edits.map(change => "{change}") == [`insert "0" at 2`]
  expect "{found.tree}" == "Sum[Sum[Value[7]] + Value[0]]"
  expect repair(grammar, input, 9, costs)?.tokens == formula("7 + number")
}

test "a token that's put in place of another is spelled too" {
  found = try repair(grammar_of(sums), formula("7 + ?"), 1, spellings: zero)
  expect found.tokens == formula("7 + 0")
  expect found.edits.map(change => "{change}") == [`replace "?" with "0" at 2`]
}

test "every suggestion is spelled" {
  found = suggest(grammar_of(sums), formula("7 +"), 2, 9, spellings: zero)
  expect texts_of(found) == ["7", "7 + 0", "0", "( 7 )"]
  expect found.repairs.map(each => each.cost) == [1, 1, 2, 2]
}

test "valid input keeps its own texts" {
  (grammar, input) = (grammar_of(sums), formula("3 + 4"))
  found = try repair(grammar, input, 9, spellings: zero)
  expect found.tokens == input and found.edits.is_empty()
  expect suggest(grammar, input, 9, 9, spellings: zero)
    == Suggestions { repairs: [found], is_complete: true }
}

fn expect_brackets(spellings: Spellings, open: Str, close: Str) {
  word = Token { kind: "word", text: "hi" }
  found = repair(grammar_of("S = open word close"), [word], 2, spellings: spellings)
  expect found?.cost == 2
  expect found?.tokens
    == [Token { kind: "open", text: open }, word, Token { kind: "close", text: close }]
}

test "a kind with no spelling is spelled like its kind, but an empty spelling counts" {
  expect_brackets(Map.of_pairs([("open", "("), ("close", ")")]), "(", ")")
  expect_brackets(Map.of_pairs([("open", "(")]), "(", "close")
  expect_brackets(Map.of_pairs([("open", "("), ("close", "")]), "(", "")
}

test "a spelling may name another kind, or be for a kind that isn't used" {
  costs = Costs { insert_by_kind: Map.of_pairs([("a", 1), ("b", 2)]) }
  spellings: Spellings = Map.of_pairs([("a", "b"), ("b", "a"), ("z", "q")])
  found = suggest(grammar_of("S = a; S = b"), [], 9, 9, costs, spellings: spellings)
  expect found.repairs.map(each => each.tokens)
    == [[Token { kind: "a", text: "b" }], [Token { kind: "b", text: "a" }]]
  expect found.is_complete and found.repairs.map(each => each.cost) == [1, 2]
}

test "a spelling for a kind that the grammar doesn't use changes nothing, even among ties" {
  (grammar, input) = (grammar_of(sums), formula("1 ? 2 3"))
  spellings: Spellings = Map.of_pairs([("?", "+"), ("Sum", "s")])
  expect suggest(grammar, input, 3, 20, spellings: spellings) == suggest(grammar, input, 3, 20)
}

test "an added token that reads like a typed one makes no second suggestion" {
  found = suggest(grammar_of(sums), formula("0 +"), 2, each(3, 9), spellings: zero)
  expect texts_of(found) == ["0", "0 + 0", "( 0 )"]
  expect found.repairs.map(each => each.cost) == [1, 1, 2]
}

test "a typed token that's spelled like its kind keeps its text, and so reads differently" {
  found = suggest(grammar_of(sums), formula("number +"), 2, 9, spellings: zero)
  expect texts_of(found) == ["number", "number + 0", "0", "( number )"]
}

test "kinds that share a spelling still make different suggestions" {
  spellings: Spellings = Map.of_pairs([("a", "x"), ("b", "x")])
  expect texts_of(suggest(grammar_of("S = a; S = b"), [], 9, 9, spellings: spellings)) == ["x", "x"]
}
