# Notes

## Open questions about the spec
None.

## Rules that must always hold
Rules 1, 2, 6 and 10 hold for what `repair` returns, and for every suggestion.

1. The corrected input always belongs to my grammar, and the tree is a parse of it.
2. The edits turn my input into the corrected tokens, and cost what I'm told, within my limit.
3. No correction is cheaper than the one that `repair` returns, which is also the first suggestion.
4. I'm only told that there's no correction if there's none within my limit.
5. Valid input comes back untouched, and is its own only suggestion.
6. A token that I marked as fixed is never deleted or replaced.
7. A call always ends, and never panics, with any numbers that README.md allows. It only fails if
   every cheapest correction with the fewest edits needs a tree of more than `max_nodes` nodes,
   which can happen to valid input too.
8. No two suggestions read the same, with the same kinds and texts in the same order.
9. No suggestion is passed over. For broken input, whatever is within reach and left out ranks no
   better than the last one listed, and then I'm told that the list isn't complete.
10. Every added token has the text that I gave for its kind, or else is spelled like its kind,
    wherever it appears.
11. Spellings never change whether there's a correction, or what the best one costs.
12. A short list takes little longer than the best correction, whatever my tokens' texts and however
    generous my limit, except where README.md says otherwise.

## Other rules
- A token may be inserted between two fixed ones.
- A token may be deleted, and one of its own kind inserted. So a suggestion can have "number" where
  the input had "7", for the cost of both edits.
- Where corrections or parses tie, the same call always gets the same one, but the order of the
  rules sets no precedence. So one list may have a sum that's grouped to the right, and another
  that's grouped to the left.
- Trees and edits print a token's text as it is, with no escapes, so that text is only for reading.
- Leaves count as nodes, for `max_nodes`.
- Names and kinds of token are separate, so one may be spelled like the other. Both are compared byte
  for byte.
- A name that can't be reached, or whose rules never end, isn't an error. A grammar with no
  sentences has no correction for any input.
