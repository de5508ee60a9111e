import ./chart { Problem }
import ./derivation { vocabulary_of }
import ./samples { doubling_rules, grammar_of }
import ./steps { Costs, Token }

fn counted(rules: Str, input: [Token] = []) -> Int? {
  grammar = grammar_of(rules)
  of_start(grammar, vocabulary_of(Problem(grammar, input, Costs {}, 0, Map())))?.count
}

test "choices add up, and the parts of a rule multiply" {
  expect counted("S = A B; A = a b; B =") == 1
  expect counted("S = X a X; S = b; X = yes; X = no; X =") == 10
}

test "each text that a kind has in the input is another reading" {
  (one, two) = (Token { kind: "n", text: "1" }, Token { kind: "n", text: "2" })
  expect counted("S = n + n", [one, Token("+"), two, Token { ..one, is_fixed: true }]) == 9
}

test "there's no count for a recursive grammar, or one that would overflow" {
  expect counted(each("S = a S; S =", "S = A; A = B; B = A; A = a")) is none
  expect counted("{doubling_rules(6, "X")}; X = a; X = b") is none
}
