# nearest

This Stet package corrects a short input that doesn't fit a grammar, such as a formula with a missing
bracket. It's for programs like teaching tools and formula fields, which can help more by offering a
whole correction than by pointing at the first error.

You give it a context-free grammar, the input's tokens and a cost for each kind of edit. It weighs
all the errors together, and finds the cheapest insertions, deletions and replacements that make the
input fit. `repair` returns the best correction with its parse tree, and `suggest` lists the best few.

It's proved that every correction fits your grammar, that none is cheaper than the one that `repair`
returns, and that `suggest` passes no better one over. How long a call takes is only tested. See
[What's proved](#whats-proved) and [What's only tested](#whats-only-tested).

## Try it
demo/main.stet is a formula field, with a tokenizer and up to five suggestions. Run it from this
folder:

```sh
stet run demo/main.stet -- '3 /'
```
```text
3 /
  did you mean 3
    cost 2: delete "/" at 1
    sum[product[value[3]]]
  did you mean 3 / 1
    cost 3: insert "1" at 2
    sum[product[product[value[3]] / value[1]]]
```

## Repair an input
To use the package in a program of your own, make a project and add this folder to it:

```sh
stet new formulas tool empty
cd formulas
stet add PATH/TO/THIS/FOLDER local/nearest
```

Each example on this page is a whole program, and is followed by what it prints. Save one as
src/main.stet, and run it with `stet run src/main.stet`. This one repairs `( 7 +`, whose bracket is
marked as fixed, so that it has to stay.

```stet
import local/nearest { Costs, Grammar, Rule, Token }

fn main() {
  grammar = Grammar("sum", [
    Rule { name: "sum", body: [:name("value")] },
    Rule { name: "sum", body: [:name("sum"), :token("+"), :name("value")] },
    Rule { name: "value", body: [:token("number")] },
    Rule { name: "value", body: [:token("("), :name("sum"), :token(")")] },
  ])

  input = [Token("(", is_fixed: true), Token { kind: "number", text: "7" }, Token("+")]
  found = nearest.repair(grammar, input, max_cost: 5, costs: Costs { delete: 2 }) else {
    Console.print("no correction is near enough")
    return
  }

  for change in found.edits { Console.print("{change}") }
  Console.print("cost {found.cost}: {found.tree}")
}
```
```text
replace "+" with ")" at 2
cost 1: sum[value[( sum[value[7]] )]]
```

### What you give it
- `Grammar(start, rules)` takes any context-free grammar. It may be ambiguous, left-recursive or
  cyclic, and have empty rules. It fails with `UndefinedName` if a name has no rule. Build it once,
  and reuse it.
- The input is a list of `Token`s. The grammar only sees a token's `kind`. Its `text` is yours, and
  comes back in the tree. A token with `is_fixed` is never deleted or replaced. `Token("+")` makes
  one whose text is its kind.
- `max_cost` is the most that a correction may cost.
- `costs` has a whole number, from 0, for each of `insert`, `delete` and `replace`. Each is 1 by
  default. The maps `insert_by_kind`, `delete_by_kind` and `replace_by_kinds` override them for
  particular kinds of token.
- `max_nodes` limits the size of the tree. It's any whole number from 0, and a million by default.
  `repair` fails with `TooLarge` if the smallest tree would have more nodes than this. A tree within
  the limit is built, whether or not it fits in memory, and forty short rules can call for a trillion
  nodes.
- `spellings` is optional, and gives the text for the tokens that a correction adds. See
  [Spellings](#spellings).

### What you get
`repair` returns none if no correction is within `max_cost`. Otherwise it returns a `Repair`:

- `cost` is what the edits cost in all.
- `edits` lists the changes. Each is `:insert(at, added)`, `:delete(at, removed)` or
  `:replace(at, removed, added)`, where `at` is an index into your input. To make them in place, go
  from the last to the first.
- `steps` has the same changes with the kept tokens among them, as a diff would show them.
- `tokens` is the corrected input.
- `tree` is a `:node(name, rule, children)`, where `rule` is an index into your rules. Each child is
  another node or a `:leaf(token)`.

## Several suggestions
The input seldom settles what was meant, so `suggest` lists the best few corrections.

```stet
import local/nearest { Costs, Grammar, Rule, Token }

fn main() {
  grammar = Grammar("sum", [
    Rule { name: "sum", body: [:name("value")] },
    Rule { name: "sum", body: [:name("sum"), :token("+"), :name("value")] },
    Rule { name: "value", body: [:token("number")] },
    Rule { name: "value", body: [:token("("), :name("sum"), :token(")")] },
  ])

  (one, two) = (Token { kind: "number", text: "1" }, Token { kind: "number", text: "2" })
  input = [Token("("), one, Token("+"), two]
  costs = Costs { insert: 1, delete: 2, replace: 3 }
  found = nearest.suggest(grammar, input, max_cost: 9, count: 5, costs: costs, margin: 1)

  for each in found.repairs {
    Console.print("cost {each.cost}: {each.tokens.map(token => token.text).join(" ")}")
  }

  Console.print(if found.is_complete { "that's all" } else { "there are more" })
}
```
```text
cost 1: ( 1 + 2 )
cost 1: ( 1 ) + 2
cost 2: 1 + 2
that's all
```

`suggest` takes all that `repair` does, and two more limits:

- `count` is the most suggestions to list, from 1. Raising it only adds to the end of the list. A huge
  one asks for everything within reach, which may be more than fits in memory. See
  [Keeping a list small](#keeping-a-list-small).
- `margin` is optional, and is a whole number from 0. A suggestion is *within reach* if it costs no
  more than `max_cost`, and no more than the first one plus the margin.

It returns `Suggestions`:

- `repairs` has a `Repair` for each suggestion. Cheaper comes first, then fewer edits, then the
  smaller tree. The first is what `repair` returns, so the list is empty if that's none.
- `is_complete` is true if no other suggestion is within reach.

These rules say what goes in the list:

- Corrections are one suggestion if their tokens *read the same*: the same kinds and texts, in order.
  It comes with the cheapest edits that reach it, then the fewest, and its smallest tree. A token is
  never replaced by one of its own kind.
- Valid input is its own only suggestion, and that list is complete.
- `max_nodes` applies to each tree alone. `suggest` fails just where `repair` does. If a later tree
  is too large, the list stops before it, even if a dearer one would fit, and isn't complete.

### Keeping a list small
The number of suggestions within reach can multiply with each edit that the limit allows. No edit
has to be free for that: a generous limit is enough. With the rules in bench/main.stet, `n +` has 16
suggestions within a margin of 2, and 915 within a margin of 6. With a limit of 20 and a count of a
billion, it passed 3 GB in 4 s, and was stopped.

So ask for no more than you'll show, as with `count: 10`, and read `is_complete` to learn whether
there are more. A small `margin` or `max_cost` helps too, but only `count` always bounds the list.
Free insertions, or many errors, can put a vast number of suggestions within a margin of 0.

## Spellings
A token is *added* if it's inserted, or put in place of another. It's spelled like its kind, as in
`7 + number`, unless you give `repair` or `suggest` a text for that kind.

```stet
import local/nearest { Grammar, Rule, Spellings, Token }

fn main() {
  grammar = Grammar("sum", [
    Rule { name: "sum", body: [:name("value")] },
    Rule { name: "sum", body: [:name("sum"), :token("+"), :name("value")] },
    Rule { name: "value", body: [:token("number")] },
    Rule { name: "value", body: [:token("("), :name("sum"), :token(")")] },
  ])

  spellings: Spellings = Map.of_pairs([("number", "0")])
  input = [Token { kind: "number", text: "7" }, Token("+"), Token("?")]
  found = nearest.repair(grammar, input, max_cost: 1, spellings: spellings) else return

  Console.print("{found.edits[0]}: {found.tree}")
}
```
```text
replace "?" with "0" at 2: sum[sum[value[7]] + value[0]]
```

- The spelling shows in the edits, the steps, the tokens and the tree. The token keeps its kind, and
  isn't fixed.
- Any text will do, even an empty one or the name of another kind, since the grammar and the costs
  go by kind alone. A spelling for a kind that the grammar doesn't use is ignored.
- Suggestions are told apart as they're spelled. An added `0` reads the same as one that was typed,
  so `0 +` gets the suggestion `0` just once.

## What's proved
For every grammar, input, set of costs and spellings, `repair` and `suggest` come to an end and never
panic. They either return or fail with `TooLarge`.

Here a *correction* makes the input fit the grammar, spares the fixed tokens, and edits each token
at most once. So replacing `a` with `b` and then that `b` with `c` isn't one, even if your costs make
it cheaper than replacing `a` with `c`.

When `repair` returns:
- The corrected tokens belong to the grammar, and the tree is a parse of them, within `max_nodes`.
- The edits turn the input into those tokens. They go from left to right, and each one that removes
  a token points at it in your input.
- Every added token has the text that you gave for its kind, or else is spelled like its kind, in
  the edits, the steps, the tokens and the tree. It isn't fixed.
- Their costs add up to `cost`, which is within the limit. An edit costs its override if it has one,
  and otherwise your cost for that kind of edit.
- No correction is cheaper, and none that's as cheap has fewer edits.
- None that ties on both has a smaller tree, however it's parsed.
- It only returns none if every correction is over the limit.
- Valid input comes back untouched, even if edits are free.
- No fixed token is deleted or replaced, and they all come back in order.

When it fails:
- There is a correction within `max_cost`. But of the cheapest ones with the fewest edits, none has
  any parse within `max_nodes`.
- So valid input is never refused, as long as one of its parses is within `max_nodes`.

`suggest` fails just where `repair` does. When it returns:
- The first suggestion is exactly what `repair` returns, and there are no more than `count`.
- Each belongs to the grammar, with a parse within `max_nodes`. It spares the fixed tokens, and comes
  from the input by its edits, at the cost that you're told, which is within reach. No token is
  replaced by one of its own kind, and added tokens are spelled as for `repair`.
- They're ranked by cost, then by number of edits, then by size of tree. No two read the same.
- Valid input comes back untouched and alone, in a complete list.
- Each comes with the best edits and tree of any suggestion that reads the same.
- For broken input, none is passed over. If a suggestion within reach is left out, it ranks no better
  than the last one listed, and the list isn't complete.
- If the list isn't complete, another suggestion really is within reach. Such a list only stops short
  of `count` where the next suggestion's tree is over `max_nodes`.

Spellings never change whether there's a correction, what the best one costs, or whether a call fails
with `TooLarge`.

`Grammar` is proved to end without a panic, to keep your rules as you gave them, and to refuse just
those grammars that use a name with no rule.

### Where the proofs stop
- They suppose that memory and time don't run out, and set no bound on either.
- They don't say which is chosen if corrections or parses tie in cost, edits and nodes. So an
  ambiguous grammar may parse `5 - 2 - 1` as `5 - (2 - 1)`.
- They suppose that costs, `max_cost`, `max_nodes` and `margin` aren't negative, and that `count` is
  at least 1. Passing anything else panics in your own code, so check numbers from outside first, as
  with `Cost.of`, `NodeLimit.of` and `Count.of`.

## What's only tested
These hold in the tests, but aren't proved:

- Raising `count` only adds to the end of the list, without reordering ties.
- A spelling for a kind that the grammar doesn't use changes nothing, even among ties.
- Trees, edits and failures print as they should, and a failure reports the right name or limit.
- The shorthand `Token(kind, is_fixed: true)` marks its token as fixed.
- The demo splits a formula into the right tokens, and prints its suggestions.
- A short list keeps within five times as long as `repair`, plus a second, and within 1 GB, for prose,
  long sums and set passages. test/short_lists_by_example.stet has examples, and
  test/short_lists_at_random.stet draws the grammars, texts, costs and limits.
- Suggestions are quick for seven requests with vast numbers of parses, edits or ties, which are in
  test/many_ties.stet.
- `repair` is quick for three shapes of very large grammar, which are in test/large_grammars.stet.

The other times and sizes on this page are only measured.

The tests also check the proved rules against three models that share no code with the package.
tests/model.tests tries every sentence of up to six tokens. tests/long_model.tests has no such
limit, and takes random grammars of up to ten names, with inputs of up to about thirty tokens.
tests/suggest_model.tests ranks every suggestion of up to five tokens, with random spellings, and
also makes the search start again early, as it would on a long input.
test/long_input.stet repairs 600 tokens.

To check all of this yourself, run `stet prove --thorough` and then `stet test --thorough --scripts`
in this folder.

## Speed
The time grows with the cube of the input's size, and the memory with its square. Both grow with the
grammar too, and a low `max_cost` saves little. With the 8 rules in bench/main.stet, 50 tokens take
1 ms, 200 take 40 ms, and 1,000 take 9 s and 330 MB. With 1,000 rules, 30 tokens take about 0.2 s.

`suggest` does that work, and then searches only as far as its list needs. With the same rules,
which are the demo's, ten suggestions take 2 ms for 50 tokens, and about as long as `repair` for 200
or 1,000. For 50 tokens, a thousand take 50 ms, and 100,000 take 4 s and 3.7 GB.

Some requests have a vast number of ways to reach each suggestion, and then `suggest` may do the
work of `repair` a second time. Except for [the shapes below](#requests-that-can-be-slow), a list of
about ten takes at most five times as long as `repair`, plus a second, whatever your tokens' texts
and however generous your limit. Its search adds up to about 500 MB.

| Request, with a limit of 1,000 | `repair` | Ten suggestions |
|-|-|-|
| 500 different words of prose, with the bench's rules | 0.8 s | 2 s, 300 MB |
| `1 + 2 + … + 500 +`, in `E = E + E \| n` | 0.9 s | 3 s, 580 MB |
| One typo in `S = w1 w2 … w200` | 2.6 s | 2.6 s, 300 MB |

### Requests that can be slow
A list can take much longer than that for these shapes of request:

- **Long input that has many parses, other than by how its operators group.** It's fine to leave the
  grouping open in `E = E + E`, `E = - E` or `S = S S`, or in `E = Sum` with `Sum = E + E`, as long
  as `Sum` has no other use, and all its rules are like that one. But in `E = Binary | n`, with
  `Binary = Sum` and `Sum = E + E`, the two suggestions for `1 + … + 200 +` take 4 s and 690 MB,
  where `repair` takes 30 ms. In `S = S S S | a`, ten for 201 different `a` and a `b` take 1.6 s and
  430 MB. Both grow with the cube of the input's size.
- **A set passage that's split among several names, if its next suggestion is far dearer or ruled
  out.** In `S = X A B`, with `X = yes | no` and 75 words each in `A` and `B`, one typo after a
  fixed `yes` takes 9 s and 1.2 GB, where `repair` takes 0.8 s. Likewise in `S = S P | P`, where `P`
  has 100 words, three suggestions for one typo take 4 s and 1.1 GB. A small `margin` avoids this.
- **A correction that inserts thousands of tokens, if a stray could become any of them.** In a
  grammar whose sentences all have 10,000 pairs of brackets, the two suggestions for `?` within a
  margin of 0 can take 12 s, where `repair` takes 12 ms.
- **A long list in a very ambiguous grammar,** where nearly all edits lead to the same few
  sentences. The time can grow with the square of the list's length. In `S = S W | W` with
  `W = W a | a`, with every edit free and 50 tokens of which five are strays, a hundred suggestions
  take 2 s.

### Large grammars, and requests from strangers
The time usually grows in proportion to the grammar, but it can grow with its square if long chains
of names derive each other both ways. Each node has a copy of its name, and each added token of its
spelling, so `max_nodes` doesn't limit bytes. If strangers send the input, the grammar or the
spellings, limit their size first.
