// Finds the cheapest edits that make a short sequence of tokens fit a context-free grammar.

pub module
