# Reviews

## 2027-01-07, at 9e31fe8
One bug, in the time and memory that `suggest` takes. No wrong answer was found.

### Bug: one suggestion can take 100 s and 6.7 GB, where `repair` takes under a second
**Input.** The grammar is `E = E + E | n`. The input is `1 + 2 + 3 + … + 500 +`, where each number
is a token of kind `n` with its own text. Call `suggest` with `max_cost: 1`, `count: 1` and the
default costs.

**The right answer** is the sum without its last `+`, in a list that isn't complete, in a second or
two. There's one slip, no edit is free, and only two suggestions are within reach. README.md gives
speeds for 1,000 tokens, and says that `suggest` "searches only as far as its list needs". The
slowness that it and the ticket allow is that of *long lists* in very ambiguous grammars, and this
list has one entry.

**What it did.** It gave one suggestion at cost 1, after 100 s. Each time is from one run.

| Input | `repair` | `suggest` | Peak memory |
|-|-|-|-|
| `1 + … + 100 +`, 200 tokens | 4 ms | 0.2 s | 90 MB |
| `1 + … + 200 +`, 400 tokens | 32 ms | 2.6 s | 570 MB |
| `1 + … + 300 +`, 600 tokens | 0.1 s | 12 s | 1.6 GB |
| `1 + … + 500 +`, 1,000 tokens | 0.7 s | **100 s** | **6.7 GB** |
| The same, but every number's text is `1` | 0.6 s | 1.2 s | 150 MB |
| `1 + … + 500 +`, in `E = E + n \| n` | 0.7 s | 0.7 s | 90 MB |

It also shows in the "many parses" request of test/quick_suggestions.stet, which is `S = S S | a` on
400 `a` and a `b`, with a margin of 0. Its two suggestions take 0.2 s. Give each `a` its own text,
as real words would have, and they take 21 s and 3.2 GB, where that script allows 10 s. `repair`
takes 17 ms either way. At about 100 tokens, ten suggestions took 0.3 s or less in each ambiguous
grammar that was tried, so a formula field won't notice.

### Known gaps, for the owner to decide
README.md or NOTES.md names each of these, and each was tried.
- **Ties can give a tree that means something else.** In `E = E - E | n` with other operators, the
  valid `5 - 2 - 1` comes back as `E[E[5] - E[E[2] - E[1]]]`. A caller who evaluates that gets 4,
  and nothing says that there was another parse.
- **Edits don't chain.** Take `S = c` and the input `a`. Replacing `a` with `b` costs 1, `b` with `c`
  costs 1, and every other edit 9. The answer costs 9, and with a limit of 2 there's none.
- **A huge `count` can use up memory, even if no edit is free.** README.md only warns of free
  insertions. With the bench's grammar, `n +`, the default costs, a limit of 20 and a count of a
  billion, the call passed 3 GB in 3 s, and was stopped.
- **A grammar with no sentences is accepted.** With just `S = S a`, a caller who forgot the base
  rule is told that the input has no correction, and not that the grammar is wrong.
- **A negative limit or a `count` of 0 panics** in the caller, where the value is passed.

### What was tried
All but the demo went through a separate program that imports the package.
- 6,000 random requests against a new brute-force model, which agreed on every list, rank and
  `is_complete`, for suggestions of up to five tokens. They had cyclic and empty rules, fixed tokens,
  free edits, costs and limits up to the largest Int, names spelled like kinds, and texts and
  spellings that were empty, held a NUL or matched another kind.
- Each of those again with a higher count, with an unused spelling and with no spellings. The list
  only grew at its end, stayed the same, and kept its best cost, in that order.
- The ticket's seven cases.
- Times for formulas, JSON, a C-like language, lists and brackets, at about 120 tokens with 1 and 30
  errors, under five sets of costs. Also 997 tokens in the bench's grammar, a lexicon of 1,000 words,
  a rule of 1,000 symbols and a spelling of 100 KB.
- Trees 900,000 levels deep, which were built, compared and printed. Rules that double up to 70
  times, and `max_nodes` from 0 to 4.
- The demo, on empty input, a lone `!`, decimals, quotes, wide digits and invalid UTF-8.

## 2027-01-07, second review, at f7631e9
Three bugs. Two are in the time and memory that `suggest` takes, this time in grammars that aren't
ambiguous, and one is a panic. No wrong answer was found. Each time is from one run.

### Bug 1: one typo in a set passage takes 80 s and 5.6 GB, if the limit is generous
**Input.** The grammar is the one rule `S = w1 w2 … w200`, as in a dictation exercise. The input is
those 200 tokens, each spelled like its kind, but with `?` in place of `w100`. Call `suggest` with
`max_cost: 1000`, `count: 1`, the default costs and no margin.

**The right answer** is the passage at cost 1, in a complete list, in about the 5 s that `repair`
takes. There's one sentence, one parse and one suggestion, and no edit is free. README.md says that
`suggest` "searches only as far as its list needs", and that "a low `max_cost` saves little".

**What it did.** It gave that answer after 80 s. With 300 words, the run was stopped at 10.9 GB.

| Words | `repair` | `suggest`, with `margin: 1` | `suggest`, with no margin | Peak memory |
|-|-|-|-|-|
| 50 | 11 ms | 10 ms | 0.9 s | 100 MB |
| 100 | 0.3 s | 0.2 s | 6.7 s | 720 MB |
| 200 | 4.9 s | 4.4 s | **80 s** | **5.6 GB** |

For 200 words and no margin, a limit of 20 takes 5 s, and a limit of 100 takes 27 s.

### Bug 2: ten suggestions for prose in a formula field take 30 s and 9.4 GB
**Input.** The grammar is the 8 rules of bench/main.stet. The input is 500 tokens of kind `word`,
which it doesn't use, with the texts `w1` to `w500`, as if the wrong thing had been pasted. Call
`suggest` with `max_cost: 1000`, `count: 10` and the default costs.

**The right answer** is ten suggestions, from cost 500, in a few seconds. README.md says that with
these very rules, ten suggestions take "about as long as `repair` for 200 or 1,000" tokens.

**What it did.** It gave ten, in memory that grows far faster than the square of the input's size.

| Tokens | `repair` | `suggest` | Peak memory |
|-|-|-|-|
| 100 | 5 ms | 0.4 s | 150 MB |
| 200 | 88 ms | 3.1 s | 830 MB |
| 300 | 0.3 s | 7.9 s | 2.3 GB |
| 500 | 1.0 s | **30 s** | **9.4 GB** |
| 500, all with the same text | 1.6 s | 3.4 s | 350 MB |

A margin of 0 doesn't help. With that, 300 letters of English, a token each, take 10 s and 2.3 GB.
The demo's limit of 8 rules such input out.

### Bug 3, a small one: `max_nodes: Int.max_value()` panics
**Input.** With `S = a`, call `repair(grammar, [Token("a")], max_cost: 1, max_nodes: Int.max_value())`.

**The right answer** is `a`, untouched. README.md only asks that `max_nodes` isn't negative, so a
caller who checks what it says to check gets here. The largest Int works as `max_cost`.

**What it did.** It compiled, and then stopped at the call with "not a valid Size". 2^56 works.

### Known gaps, for the owner to decide
README.md or NOTES.md names each of these, and each was tried. The first review has the others.
- **A suggestion can swap a typed number for the spelled one.** Take `S = number + number`, with
  `number` spelled `0`, and `7 +` with a limit of 3. The list is `7 + 0`, `0 + 0` and `0 + 7`. A
  field that shows only the tokens gives no sign that the second one dropped the 7.
- **One large tree hides later suggestions that fit.** Take `S = a | B | c`, `B = C` and `C = b`,
  with empty input and `max_nodes: 3`, where inserting `a`, `b` and `c` costs 1, 2 and 3. The list is
  just `a`, and isn't complete, though `count` is 9 and `c` would fit.

### Seen, but too unlikely to count as bugs
- The "long corrections" request of test/quick_suggestions.stet takes 0.8 s on its empty input. With
  the input `?`, it was stopped after five minutes, where `repair` takes 0.1 s. At a depth of 10,000
  it takes 50 s, and at 1,000 it takes 0.14 s.
- Comparing trees with `==` overflows the stack at 5,000 levels in Wasm, and 10,000 in JavaScript.
  Building, copying and printing them works there at 100,000.

### What was tried
- 5,000 random requests without spellings, against the package as it was before the ticket, at
  49a5b64. Every printed cost, edit, tree and `is_complete` was the same, even among ties. The
  bench's times were alike too.
- README.md's three examples, in a new project after `stet add`. Each prints what's shown.
- The demo and the bench as JavaScript and as Wasm. The demo prints the same in all three builds.
- Forty calls in tasks that share a `Grammar`, which agreed with the same calls made one by one.
- Five suggestions in each of 3,000 random grammars of up to 25 names, with up to 40 tokens, free
  edits and fixed tokens. None panicked. The slowest took 8 s, and the next 2.5 s.
- Times for regular expressions, markup, English, brackets and formulas, at about 100 tokens under
  six sets of costs, which were all under a second. Also 500 fixed tokens, 50 unclosed brackets,
  palindromes, 255 optional fields, a lexicon of 50,000 words, a token of 1 MB, and a later
  suggestion of 2^45 tokens.
- The demo, on `-3`, `5!`, `1 != 2`, `2(3)`, `1,000`, `1e5`, a terminal escape, and sums of 200
  different numbers with up to four unmatched brackets.
