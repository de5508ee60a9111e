fn suggested(formula: Str) -> List<Text> {
  suggestions(formula_grammar(), formula).lines().map(line => Text(line.trim()))
}

test "a valid formula is only parsed" {
  expect suggested("12*3") == ["valid", "sum[product[product[value[12]] * value[3]]]"]
}

test "the wrong sort of bracket is replaced" {
  expect suggested("2 * (3 + 4]")[..2]
    == ["did you mean 2 * ( 3 + 4 )", `cost 1: replace "]" with ")" at 6`]
}

test "a fixed bracket gets a partner" {
  expect suggested("7 )!")[..2] == ["did you mean ( 7 )", `cost 2: insert "(" at 0`]
}

expect suggested("1 ? ? ? ? ? ?") == ["no correction costs 8 or less"]

fn offered(formula: Str) -> List<Text> {
  suggested(formula).filter_map(line => Text(try line.strip_prefix("did you mean ")))
}

test "a suggestion may cost one more than the first, but not two" {
  expect offered("(1 + 2").sorted() == ["( 1 ) + 2", "( 1 + 2 )", "1 + 2"]
  expect offered("1 +") == ["1", "1 + 1"]
  expect not suggested("1 +").has("and there are more")
}

test "five suggestions are listed, and then that there are more" {
  expect offered("1 2 3").size == 5 and suggested("1 2 3").last() == "and there are more"
}

test "a missing number is spelled 1" {
  expect suggested("3 /") == [
    "did you mean 3",
    `cost 2: delete "/" at 1`,
    "sum[product[value[3]]]",
    "did you mean 3 / 1",
    `cost 3: insert "1" at 2`,
    "sum[product[product[value[3]] / value[1]]]",
  ]
}

test "a suggestion is valid when it's typed back in" {
  formulas = offered(each("", "3 /", "( )", "(1 + * 2", "1 2 3", "? *! ?"))
  expect not formulas.is_empty()
  for formula in formulas { expect suggested(formula)[0] == "valid" }
}
