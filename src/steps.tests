test "each kind of edit has its own cost, and keeping a token has none" {
  costs = Costs { insert: 2, delete: 3, replace: 5 }
  expect costs.of(:keep(Token("a"))) == 0
  expect costs.of(:insert(Token("a"))) == 2
  expect costs.of(:delete(Token("a"))) == 3
  expect costs.of(:replace(Token("a"), Token("b"))) == 5
}

test "a fixed token may be kept, but not deleted or replaced" {
  is_fixed = each(false, true)
  token = Token("a", is_fixed)
  expect Step.keep(token).is_allowed()
  expect Step.delete(token).is_allowed() == not is_fixed
  expect Step.replace(token, Token("b")).is_allowed() == not is_fixed
}
