test "cost comes before edits, and edits before nodes" {
  expect Score { cost: 1, edits: 9, nodes: 9 } < Score { cost: 2 }
  expect Score { edits: 1, nodes: 9 } < Score { edits: 2 }
  expect Score { nodes: 1 } < Score { nodes: 2 }
}

test "a count that has stopped carries nothing over" {
  expect Score { nodes: countless }.plus(one_node) == Score { nodes: countless }
  expect Score { edits: countless - 1 }.plus(Score { edits: 2 })
    == Score { edits: countless, nodes: countless }
  expect impossible.plus(impossible) == impossible
}
