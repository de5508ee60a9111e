// Joins the words one at a time, from the front up to the cut, and from the back down to it.
fn joined_at(words: [Size], cut: Size) -> Reading {
  var front = blank(), back = blank()
  for word in words[..cut] { front = front.then(one_word(word)) }
  for word in reverse words[cut..] { back = one_word(word).then(back) }
  front.then(back)
}

test "tokens are told apart by kind and text, and not by a fixed mark" {
  tokens = [
    Token("n"),
    Token { kind: "n", text: "7" },
    Token { kind: "m", text: "7" },
    Token { kind: "n7", text: "" },
    Token("n", is_fixed: true),
  ]

  vocabulary = Vocabulary(tokens)
  var seen = Readings()
  expect tokens.map(token => seen.add(vocabulary.reading([token])))
    == [true, true, true, true, false]
}

test "it doesn't matter how a reading was joined" {
  size = each(2, longest_flat, longest_flat + 1, 3 * longest_flat)
  var words: List<Size> = List.filled_by(size, at => at), seen = Readings()
  expect seen.add(joined_at(words, 0))
  expect not seen.add(joined_at(words, each(1, size / 2, size)))
  words.swap(0, size - 1)
  expect seen.add(joined_at(words, 0))
}

test "a reading may be too long to spell out" {
  var reading = one_word(0), seen = Readings()
  for _ in 0..63 {
    reading = reading.then(reading)
    expect seen.add(reading)
  }

  expect reading.then(reading).fingerprint.size == u64.max_value()
}

// The Thue-Morse sequence and its opposite collide under any polynomial hash of 64 bits.
test "readings with the same fingerprint are still told apart" {
  var even = one_word(0), odd = one_word(1), seen = Readings()
  for _ in 0..11 { (even, odd) = (even.then(odd), odd.then(even)) }
  expect even.fingerprint == odd.fingerprint
  expect seen.add(even) and seen.add(odd) and not seen.add(odd)
}
