test "bodies are split into pairs, and share the rows that they begin with" {
  grammar = Grammar("list", [
    Rule { name: "list", body: [] },
    Rule { name: "list", body: [:name("list"), :token("x")] },
    Rule { name: "list", body: [:name("list"), :token("x"), :token("x")] },
  ])

  expect grammar.rows == [:name("list", [0, 1, 2]), :nothing, :token("x"), :pair(0, 2), :pair(3, 2)]
  expect grammar.start_row == 0 and grammar.body_rows == [1, 3, 4]
  expect grammar.users == [[3], [0], [3, 4], [0, 4], [0]]
  expect grammar.order == [2, 3, 4, 1, 0]
}

test "a kind of token may be spelled like a name" {
  grammar = Grammar("x", [Rule { name: "x", body: [:token("x")] }])
  expect grammar.rows == [:name("x", [0]), :token("x")]
}

test "a name without a rule is refused" {
  expect Grammar("sum", []) fails UndefinedName { name: "sum" }

  misspelled = Rule { name: "sum", body: [:token("-"), :name("smu")] }
  expect Grammar("sum", [misspelled]) fails UndefinedName { name: "smu" }
}

expect "{UndefinedName { name: "smu" }}" == `the grammar has no rule for "smu"`
