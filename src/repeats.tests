import ./samples { tokens_of }

expect first_starts([]) == [[0]]

test "a stretch only repeats another if its fixed marks do too" {
  expect first_starts(tokens_of("a b a b a!"))
    == [[0, 0, 0, 0, 0, 0], [0, 1, 0, 1, 4], [0, 1, 0, 3], [0, 1, 2], [0, 1], [0]]
}
