import ./src/samples {
  arithmetic, brackets, chain_rules, doubling_rules, grammar_of, text_of, tokens_of,
}

fn repaired(rules: Str, text: Str, costs: Costs = Costs {}) -> Repair {
  repair(grammar_of(rules), tokens_of(text), 20, costs) else panic("there's a correction")
}

test "valid input comes back untouched, with its parse" {
  found = repaired(arithmetic, "n + n! * n")
  expect found.cost == 0 and found.edits.is_empty() and found.tokens == tokens_of("n + n! * n")
  expect found.steps == found.tokens.map(token => Step.keep(token))
  expect "{found.tree}" == "E[E[T[F[n]]] + T[T[F[n]] * F[n]]]"
}

test "valid input is untouched even if edits are free" {
  found = repaired(brackets, "( ( ) )", Costs { insert: 0, delete: 0, replace: 0 })
  expect found.steps.all(step => step is :keep(_))
}

test "a node names its rule, and a leaf has the caller's token" {
  seven = Token { kind: "n", text: "7" }
  found = try repair(grammar_of("S = x; S = - n"), [seven], 1, Costs { replace: 2 })
  expect found.tree == :node("S", 1, [:leaf(Token("-")), :leaf(seven)])
  expect found.steps == [:insert(Token("-")), :keep(seven)]
}

test "the costs choose among the corrections" {
  rules = "S = a; S = a b c; S = a d"
  expect text_of(repaired(rules, "a b", Costs { insert: 1, delete: 2, replace: 2 }).tokens)
    == "a b c"
  expect text_of(repaired(rules, "a b", Costs { insert: 2, delete: 1, replace: 2 }).tokens) == "a"
  expect text_of(repaired(rules, "a b", Costs { insert: 2, delete: 2, replace: 1 }).tokens) == "a d"
}

test "a token is replaced once, and not by way of a cheaper kind" {
  costs = Costs {
    insert: 9,
    replace: 5,
    replace_by_kinds: Map.of_pairs([(("a", "b"), 1), (("b", "c"), 1)]),
  }

  expect repaired("S = c", "a", costs).cost == 5
  expect text_of(repaired("S = c; S = b", "a", costs).tokens) == "b"
}

// A parser that mends each error where it notices it would change the last three tokens.
test "an early edit is found when only later tokens show the need for it" {
  found = repaired("S = a x x x; S = b y y y", "a y y y")
  expect found.cost == 1 and text_of(found.tokens) == "b y y y"
  expect found.edits == [:replace(0, Token("a"), Token("b"))]
}

test "a fixed token stays, though that costs more" {
  found = repaired("S = a x x x; S = b y y y", "a! y y y")
  expect found.cost == 3 and text_of(found.tokens) == "a x x x"
  expect repaired(brackets, "(! (!").cost == 2
}

test "there's no correction over the limit, or for a fixed token that can't fit" {
  expect repair(grammar_of(arithmetic), tokens_of("n +"), 0) is none
  expect repair(grammar_of(arithmetic), tokens_of("n ?!"), Int.max_value()) is none
}

test "empty input can be completed, and any input can be emptied" {
  expect text_of(repaired(arithmetic, "").tokens) == "n"
  expect "{repaired("S =", "a b c").tree}" == "S[]"
}

test "a long, deeply nested input is repaired" {
  found = repaired(arithmetic, "{"(! ".repeat(70)} n + {") ".repeat(68)}")
  expect found.cost == 2 and text_of(found.tokens) == "{"( ".repeat(70)}n{" )".repeat(70)}"
}

test "the largest costs don't overflow" {
  most = Int.max_value()
  costs = Costs { insert: most, delete: most, replace: most }
  expect repair(grammar_of("S = a b"), tokens_of("a"), most, costs)?.cost == most
  expect repair(grammar_of("S = a b"), [], most, costs) is none
}

fn doubling(levels: Size, last_body: Str) -> Grammar {
  grammar_of(doubling_rules(levels, last_body))
}

test "a tree is refused if it has more than max_nodes nodes" {
  expect repair(doubling(2, "a"), tokens_of("a a"), 2, max_nodes: 11) is not none
  expect repair(doubling(2, "a"), tokens_of("a a"), 2, max_nodes: 10) fails TooLarge { .. }
  expect repair(doubling(200, ""), [], 0, max_nodes: 999) fails TooLarge { max_nodes: 999 }
}

test "the largest Int is a limit on nodes like any other" {
  (grammar, most) = (grammar_of("S = a"), Int.max_value())
  kept = try repair(grammar, tokens_of("a"), 1, max_nodes: most)
  expect text_of(kept.tokens) == "a" and kept.edits.is_empty()
  expect suggest(grammar, tokens_of("a"), 1, 9, max_nodes: most)
    == Suggestions { repairs: [kept], is_complete: true }

  // A limit needn't fit in a Size.
  (stray, over) = (tokens_of("b"), Size.largest() + 1)
  replaced = try repair(grammar, stray, 1, max_nodes: over)
  expect text_of(replaced.tokens) == "a" and replaced.cost == 1
  expect suggest(grammar, stray, 1, 9, max_nodes: over).repairs == [replaced]
}

test "both calls need room for a node and its leaf" {
  (grammar, input) = (grammar_of("S = a"), tokens_of("a"))
  expect repair(grammar, input, 1, max_nodes: 1) fails TooLarge { max_nodes: 1 }
  expect suggest(grammar, input, 1, 9, max_nodes: 1) fails TooLarge { max_nodes: 1 }
  expect repair(grammar, input, 1, max_nodes: 2)?.tokens == input
  expect suggest(grammar, input, 1, 9, max_nodes: 2).repairs.map(each => each.tokens) == [input]
}

test "an empty sentence still needs room for its node" {
  grammar = grammar_of("S =")
  expect repair(grammar, [], 0, max_nodes: 0) fails TooLarge { max_nodes: 0 }
  expect suggest(grammar, [], 0, 9, max_nodes: 0) fails TooLarge { max_nodes: 0 }

  found = try repair(grammar, [], 0, max_nodes: 1)
  expect "{found.tree}" == "S[]" and found.edits.is_empty()
  expect suggest(grammar, [], 0, 9, max_nodes: 1)
    == Suggestions { repairs: [found], is_complete: true }
}

test "no number of free insertions adds up to a cost" {
  expect repair(doubling(200, "a"), [], 0, Costs { insert: 0 }) fails TooLarge { .. }
}

// A tree that doubles down to "a" has 3 * 2^levels nodes with its start, and takes 2^levels edits.
const first_over_any_limit = 62        // It has more nodes than the largest Int.
const first_with_countless_nodes = 63  // A score stops counting them, at the largest u64.
const first_with_countless_edits = 64

fn levels_at_an_edge() -> Size {
  each(first_over_any_limit, first_with_countless_nodes, first_with_countless_edits)
}

test "a dearer correction isn't passed off as the cheapest, just because it fits" {
  grammar = grammar_of("S = A0; S = b; {doubling_rules(each(20, levels_at_an_edge(), 200), "a")}")
  costs = Costs { insert_by_kind: Map.of_pairs([("a", 0)]) }
  expect repair(grammar, [], 9, costs) fails TooLarge { max_nodes: 1_000_000 }
}

test "a tree that's over the largest limit is refused, and no dearer correction is offered" {
  grammar = grammar_of("S = A0; S = b; {doubling_rules(levels_at_an_edge(), "a")}")
  (costs, most) = (Costs { insert_by_kind: Map.of_pairs([("a", 0)]) }, Int.max_value())
  expect repair(grammar, [], 9, costs, max_nodes: most) fails TooLarge { .. }
  expect suggest(grammar, [], 9, 9, costs, max_nodes: most) fails TooLarge { .. }
}

test "a tree that's too large is refused before any of it is built" {
  largest_limit = Int.max_value()
  expect repair(doubling(200, ""), [], 0, max_nodes: largest_limit) fails TooLarge { .. }

  // This one has just as many nodes as the largest limit.
  expect repair(doubling(62, ""), [], 0, max_nodes: largest_limit - 1) fails TooLarge { .. }
}

test "a huge parse doesn't get input refused, if a small one is as good" {
  choices = each("S = a A0 b; S = a b", "S = a b; S = a A0 b")
  found = repaired("{choices}; {doubling_rules(each(20, 200), "")}", each("a b", "a", "a ? b"))
  expect "{found.tree}" == "S[a b]"
}

test "deleted tokens leave no empty nodes behind" {
  expect "{repaired("S = S S; S = ( S ); S =", "( ) x x x").tree}" == "S[( S[] )]"
}

test "a tree may be deeper than the call stack" {
  found = try repair(grammar_of(chain_rules(99_999, "a")), tokens_of("a"), 0)
  expect "{found.tree}".count("[") == 100_000
}

expect "{TooLarge { max_nodes: 9 }}" == "the parse tree would have more than max_nodes (9) nodes"

test "a cycle of rules doesn't pad the tree" {
  rules =
    each("S = S; S = S S; S = A; A = S; A = a; S =", "S =; A = a; A = S; S = A; S = S S; S = S")
  costs = each(Costs {}, Costs { insert: 0, delete: 0, replace: 0 })
  found = try repair(grammar_of(rules), tokens_of("a a"), 0, costs, max_nodes: 7)
  expect "{found.tree}" == "S[S[A[a]] S[A[a]]]"
}

test "a tree that's too large doesn't matter if its correction isn't the cheapest, or is over the limit" {
  grammar = grammar_of("S = A0; S = b; {doubling_rules(200, "a")}")
  expect repair(grammar, [], 1, Costs { insert_by_kind: Map.of_pairs([("b", 0)]) })?.tokens
    == tokens_of("b")
  expect repair(grammar, [], 0, Costs { insert: 0 })?.tokens == tokens_of("b")
  expect repair(doubling(200, "a"), [], Int.max_value()) is none
}

test "kinds are compared byte for byte, and a token's text is ignored" {
  grammar = grammar_of("S = é")
  expect repair(grammar, [Token { kind: "é", text: "x" }], 0) is not none
  expect repair(grammar, [Token { kind: each("É", "e\u{301}", "é "), text: "é" }], 0) is none
}

test "a rule that's unreachable or never ends is passed over" {
  found = repaired("S = A; S = b; A = a A; B = a", "a")
  expect text_of(found.tokens) == "b" and found.cost == 1
}

test "a grammar with no sentences has no correction, whatever the limit" {
  (grammar, input) = (grammar_of("S = S a"), tokens_of("a"))
  expect repair(grammar, input, Int.max_value()) is none
  expect suggest(grammar, input, Int.max_value(), 9)
    == Suggestions { repairs: [], is_complete: true }
}
