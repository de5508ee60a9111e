# Reviews

## 2027-01-07, at 9e31fe8
One bug, in the time and memory that `suggest` takes. No wrong answer was found.

### Bug: one suggestion can take 100 s and 6.7 GB, where `repair` takes under a second
**Input.** The grammar is `E = E + E | n`. The input is `1 + 2 + 3 + … + 500 +`, where each number
is a token of kind `n` with its own text. Call `suggest` with `max_cost: 1`, `count: 1` and the
default costs.

**The right answer** is the sum without its last `+`, in a list that isn't complete, in a second or
two. There's one slip, no edit is free, and only two suggestions are within reach. README.md gives
speeds for 1,000 tokens, and says that `suggest` "searches only as far as its list needs". The
slowness that it and the ticket allow is that of *long lists* in very ambiguous grammars, and this
list has one entry.

**What it did.** It gave one suggestion at cost 1, after 100 s. Each time is from one run.

| Input | `repair` | `suggest` | Peak memory |
|-|-|-|-|
| `1 + … + 100 +`, 200 tokens | 4 ms | 0.2 s | 90 MB |
| `1 + … + 200 +`, 400 tokens | 32 ms | 2.6 s | 570 MB |
| `1 + … + 300 +`, 600 tokens | 0.1 s | 12 s | 1.6 GB |
| `1 + … + 500 +`, 1,000 tokens | 0.7 s | **100 s** | **6.7 GB** |
| The same, but every number's text is `1` | 0.6 s | 1.2 s | 150 MB |
| `1 + … + 500 +`, in `E = E + n \| n` | 0.7 s | 0.7 s | 90 MB |

It also shows in the "many parses" request of test/quick_suggestions.stet, which is `S = S S | a` on
400 `a` and a `b`, with a margin of 0. Its two suggestions take 0.2 s. Give each `a` its own text,
as real words would have, and they take 21 s and 3.2 GB, where that script allows 10 s. `repair`
takes 17 ms either way. At about 100 tokens, ten suggestions took 0.3 s or less in each ambiguous
grammar that was tried, so a formula field won't notice.

### Known gaps, for the owner to decide
README.md or NOTES.md names each of these, and each was tried.
- **Ties can give a tree that means something else.** In `E = E - E | n` with other operators, the
  valid `5 - 2 - 1` comes back as `E[E[5] - E[E[2] - E[1]]]`. A caller who evaluates that gets 4,
  and nothing says that there was another parse.
- **Edits don't chain.** Take `S = c` and the input `a`. Replacing `a` with `b` costs 1, `b` with `c`
  costs 1, and every other edit 9. The answer costs 9, and with a limit of 2 there's none.
- **A huge `count` can use up memory, even if no edit is free.** README.md only warns of free
  insertions. With the bench's grammar, `n +`, the default costs, a limit of 20 and a count of a
  billion, the call passed 3 GB in 3 s, and was stopped.
- **A grammar with no sentences is accepted.** With just `S = S a`, a caller who forgot the base
  rule is told that the input has no correction, and not that the grammar is wrong.
- **A negative limit or a `count` of 0 panics** in the caller, where the value is passed.

### What was tried
All but the demo went through a separate program that imports the package.
- 6,000 random requests against a new brute-force model, which agreed on every list, rank and
  `is_complete`, for suggestions of up to five tokens. They had cyclic and empty rules, fixed tokens,
  free edits, costs and limits up to the largest Int, names spelled like kinds, and texts and
  spellings that were empty, held a NUL or matched another kind.
- Each of those again with a higher count, with an unused spelling and with no spellings. The list
  only grew at its end, stayed the same, and kept its best cost, in that order.
- The ticket's seven cases.
- Times for formulas, JSON, a C-like language, lists and brackets, at about 120 tokens with 1 and 30
  errors, under five sets of costs. Also 997 tokens in the bench's grammar, a lexicon of 1,000 words,
  a rule of 1,000 symbols and a spelling of 100 KB.
- Trees 900,000 levels deep, which were built, compared and printed. Rules that double up to 70
  times, and `max_nodes` from 0 to 4.
- The demo, on empty input, a lone `!`, decimals, quotes, wide digits and invalid UTF-8.
