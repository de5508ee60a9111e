// Finds the cheapest edits that make a short sequence of tokens fit a context-free grammar.

pub module

import ./src/grammar

pub type Symbol = grammar.Symbol
pub type Rule = grammar.Rule
pub type Grammar = grammar.Grammar
pub type UndefinedName = grammar.UndefinedName
