# Notes

## Open questions about the spec
- **Can an edit be free?** The spec says "whole-number costs", so 0 is allowed. To keep valid input
  untouched even then, a tie in cost goes to the correction with the fewest edits.
- **Does "a cost for each kind of token edit" mean three costs, or costs for each kind of token?**
  Both work: there are three, and a caller may override them for particular kinds of token.
- **May a token be inserted between two fixed ones?** Yes. The spec only rules out deleting or
  replacing them.

## Rules that must always hold
1. The corrected input always belongs to my grammar, and the tree is a parse of it.
2. The edits turn my input into the corrected tokens, and cost what I'm told, within my limit.
3. No cheaper correction exists.
4. I'm only told that there's no correction if there's none within my limit.
5. Valid input comes back untouched.
6. A token that I marked as fixed is never deleted or replaced.
