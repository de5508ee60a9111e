test "an edit's place counts the input's tokens, and not the corrected ones" {
  edits = edits_in([
    :insert(Token("(")),
    :insert(Token("-")),
    :keep(Token("n")),
    :delete(Token("?")),
    :replace(Token("]"), Token(")")),
    :insert(Token(";")),
  ])

  expect edits.map(change => "{change}") == [
    `insert "(" at 0`,
    `insert "-" at 0`,
    `delete "?" at 1`,
    `replace "]" with ")" at 2`,
    `insert ";" at 3`,
  ]
}
