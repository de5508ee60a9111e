// What the scripts that time suggestions have in common.

import nearest { Cost, Costs, Count, Grammar, Rule, Suggestions, Symbol, Token }
import tasks

pub const formulas = "E = E + T; E = E - T; E = T; T = T * F; T = T / F; T = F; F = n; F = ( E )"

// A word that begins with a capital is a name, and the first rule's name is the start.
pub fn grammar_of(text: Str) -> Grammar {
  rules = text.split(';').map(line => {
    words = line.words().list()
    Rule {
      name: words[0],
      body: words[2..].map(word => if word[0] is 'A'..='Z' {
        Symbol.name(word)
      } else {
        :token(word)
      }),
    }
  })

  Grammar(rules[0].name, rules)
}

// The words from "w1" on.
pub fn passage(size: Size) -> List<Text> { List.filled_by(size, at => "w{at + 1}") }

pub data Request {
  rules: Text,
  input: List<Token>,
  count: Count,
  max_cost: Cost = 1000,
  margin: Cost? = none,
  costs: Costs = Costs {},
}

// Returns none, and logs why, if the list takes more than 1 GB, or more than a second over five
// times as long as the best correction.
pub fn Request.quick_list(self, title: Str) -> Suggestions? {
  grammar = grammar_of(@rules)
  start = Clock.monotonic()
  best = nearest.repair(grammar, @input, @max_cost, @costs)
  allowed = (Clock.monotonic() - start) * 5 + 1s
  limits = tasks.Limits { cpu: :total(allowed), memory: 1_000_000_000 }
  found = tasks.isolated(limits: limits, () => {
    nearest.suggest(grammar, @input, @max_cost, @count, @costs, margin: @margin)
  }) catch tasks.StopReport(report) {
    Log.line("{title}: {report}")
    return none
  }

  if found.repairs.first() != best { panic("the list begins with the best correction") }
  found
}
