test "each kind of edit has its own cost, and keeping a token has none" {
  costs = Costs { insert: 2, delete: 3, replace: 5 }
  expect costs.of(:keep(Token("a"))) == 0
  expect costs.of(:insert(Token("a"))) == 2
  expect costs.of(:delete(Token("a"))) == 3
  expect costs.of(:replace(Token("a"), Token("b"))) == 5
}

test "an override covers one edit of one kind of token, whatever its text" {
  costs = Costs {
    insert_by_kind: Map.of_pairs([("a", 2)]),
    delete_by_kind: Map.of_pairs([("b", 3)]),
    replace_by_kinds: Map.of_pairs([(("a", "b"), 5)]),
  }

  a = Token { kind: "a", text: "b" }
  b = Token { kind: "b", text: "a" }
  expect costs.of(:insert(a)) == 2 and costs.of(:insert(b)) == 1
  expect costs.of(:delete(b)) == 3 and costs.of(:delete(a)) == 1
  expect costs.of(:replace(a, b)) == 5 and costs.of(:replace(b, a)) == 1
}

test "a fixed token may be kept, but not deleted or replaced" {
  is_fixed = each(false, true)
  token = Token("a", is_fixed)
  expect Step.keep(token).is_allowed()
  expect Step.delete(token).is_allowed() == not is_fixed
  expect Step.replace(token, Token("b")).is_allowed() == not is_fixed
}
