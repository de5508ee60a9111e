fn suggested(formula: Str) -> List<Text> {
  suggestion(formula_grammar(), formula).lines().map(line => Text(line.trim()))
}

test "a valid formula is only parsed" {
  expect suggested("12*3") == ["valid", "sum[product[product[value[12]] * value[3]]]"]
}

test "the wrong sort of bracket is replaced" {
  expect suggested("2 * (3 + 4]")[..2]
    == ["did you mean 2 * ( 3 + 4 )", `cost 1: replace "]" with ")" at 6`]
}

test "a fixed bracket gets a partner" {
  expect suggested("7 )!")[..2] == ["did you mean ( 7 )", `cost 2: insert "(" at 0`]
}

expect suggested("1 ? ? ? ? ? ?") == ["no correction costs 8 or less"]
