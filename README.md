# nearest

Finds the cheapest insertions, deletions and replacements that make a short token sequence fit a
context-free grammar, and returns the repaired parse.
