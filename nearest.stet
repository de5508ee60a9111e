// Finds the cheapest edits that make a short sequence of tokens fit a context-free grammar.

pub module

import ./src/grammar
import ./src/steps

pub type Symbol = grammar.Symbol
pub type Rule = grammar.Rule
pub type Grammar = grammar.Grammar
pub type UndefinedName = grammar.UndefinedName
pub type Token = steps.Token
pub type Step = steps.Step
pub type Cost = steps.Cost
pub type Costs = steps.Costs
