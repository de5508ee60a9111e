# Notes

## Open questions about the spec
None.

## Rules that must always hold
Rules 1, 2, 6 and 10 hold for what `repair` returns, and for every suggestion.

1. The corrected input always belongs to my grammar, and the tree is a parse of it.
2. The edits turn my input into the corrected tokens, and cost what I'm told, within my limit.
3. No correction is cheaper than the one that `repair` returns, which is also the first suggestion.
4. I'm only told that there's no correction if there's none within my limit.
5. Valid input comes back untouched, and is its own only suggestion.
6. A token that I marked as fixed is never deleted or replaced.
7. A call always ends, and never panics. It only fails if every cheapest correction with the fewest
   edits needs a tree of more than `max_nodes` nodes.
8. No two suggestions read the same, with the same kinds and texts in the same order.
9. No suggestion is passed over. For broken input, whatever is within reach and left out ranks no
   better than the last one listed, and then I'm told that the list isn't complete.
10. Every added token has the text that I gave for its kind, or else is spelled like its kind,
    wherever it appears.
11. Spellings never change whether there's a correction, or what the best one costs.
12. A short list takes little longer than the best correction, whatever my tokens' texts and however
    generous my limit, except where README.md says otherwise.
13. No number that README.md allows makes a call panic.

## Other rules
- Even valid input is refused with `TooLarge`, if its every parse is over `max_nodes`.
- An edit may be free. A tie in cost goes to the fewest edits, so valid input is untouched even then.
- There's a cost for each of the three kinds of edit, and a caller may override it by kind of token.
- A token may be inserted between two fixed ones.
- A token is never replaced by one of its own kind. But it may be deleted, and one of its kind
  inserted, so a suggestion can have "number" where the input had "7", for the cost of both edits.
- Suggestions are told apart as they're spelled, so spellings can lengthen or shorten a list. With
  `number` spelled "0", an added number reads the same as a number "0" that I typed, and a
  suggestion that could have either is listed once, with its best edits.
- If a later suggestion's tree is too large, the list stops there, even if a dearer one would fit.
- A correction edits each token at most once. It doesn't replace a with b, and then b with c, even
  if the overrides would make that cheaper than replacing a with c.
- A token that's inserted or put in place of another is never fixed.
- If corrections or parses tie in cost, edits and nodes, one is chosen. The same call always gets the
  same one, but the order of the rules sets no precedence. So one list may have a sum that's grouped
  to the right, and another that's grouped to the left.
- Trees and edits print a token's text as it is, with no escapes, so that text is only for reading.
- Leaves count as nodes, for `max_nodes`.
- Names and kinds of token are separate, so one may be spelled like the other. Both are compared byte
  for byte.
- A name that can't be reached, or whose rules never end, isn't an error. A grammar with no
  sentences has no correction for any input.
- A negative cost or limit is the caller's mistake, and panics where the `Cost` is made. Check one
  from outside with `Cost.of`. The same goes for a negative margin or `NodeLimit`, and for a `Count`
  below 1. Every other Int is taken as it is.
