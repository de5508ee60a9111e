# Notes

## Open questions about the spec
- **May input be refused for the size of its tree?** The spec has no such limit, but forty short rules
  can make the only parse too large for any memory. So `repair` fails with `TooLarge`, even for valid
  input, if no cheapest correction has a tree within `max_nodes`. The alternative is to return the
  edits and tokens without a tree.
- **Can an edit be free?** The spec says "whole-number costs", so 0 is allowed. To keep valid input
  untouched even then, a tie in cost goes to the correction with the fewest edits.
- **Does "a cost for each kind of token edit" mean three costs, or costs for each kind of token?**
  Both work: there are three, and a caller may override them for particular kinds of token.
- **May a token be inserted between two fixed ones?** Yes. The spec only rules out deleting or
  replacing them.

## Rules that must always hold
1. The corrected input always belongs to my grammar, and the tree is a parse of it.
2. The edits turn my input into the corrected tokens, and cost what I'm told, within my limit.
3. No cheaper correction exists.
4. I'm only told that there's no correction if there's none within my limit.
5. Valid input comes back untouched.
6. A token that I marked as fixed is never deleted or replaced.
7. A call always ends, and never panics. It only fails if every cheapest correction with the fewest
   edits needs a tree of more than `max_nodes` nodes.

## Other rules
- A correction edits each token at most once. It doesn't replace a with b, and then b with c, even
  if the overrides would make that cheaper than replacing a with c.
- A token that's inserted or put in place of another is never fixed.
- If corrections or parses tie in cost, edits and nodes, one is chosen. The same call always gets the
  same one, but the order of the rules sets no precedence.
- Trees and edits print a token's text as it is, with no escapes, so that text is only for reading.
- Leaves count as nodes, for `max_nodes`.
- Names and kinds of token are separate, so one may be spelled like the other. Both are compared byte
  for byte.
- A name that can't be reached, or whose rules never end, isn't an error. A grammar with no
  sentences has no correction for any input.
- A negative cost or limit is the caller's mistake, and panics where the `Cost` is made. Check one
  from outside with `Cost.of`.
