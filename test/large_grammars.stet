// Repairs short inputs with very large grammars. Each shape takes about a second, and would take a
// minute or more if the work grew with the square of the grammar's size.

import nearest { Grammar, Rule }
import random
import tasks { Limits }
import /src/samples { nesting_rules, rules_of, tokens_of }
import ./timing { within_limits }

// Operators with this many levels of precedence.
fn precedence(levels: Size) -> List<Rule> {
  var rules = List<Rule>()
  for n in 0..levels {
    rules.push(Rule { name: "{n}", body: [:name("{n + 1}")] })
    rules.push(Rule { name: "{n}", body: [:name("{n}"), :token("op{n}"), :name("{n + 1}")] })
  }

  rules.push(Rule { name: "{levels}", body: [:token("x")] })
  rules.push(Rule { name: "{levels}", body: [:token("("), :name("0"), :token(")")] })
  rules
}

// One name that has this many rules, and is used by all of them.
fn vocabulary(words: Size) -> List<Rule> {
  List.filled_by(words, n => Rule { name: "0", body: [:name("0"), :token("w{n}")] })
    + [Rule { name: "0", body: [] }]
}

// Tries the rules as they're given, reversed and shuffled. The first one's name is the start.
fn is_quick(shape: Str, rules: [Rule], text: Str, cost: Size) -> Bool {
  input = tokens_of(text)
  var shuffled = copy rules, rng = random.new(1)
  rng.shuffle(edit shuffled)
  for ordered in [copy rules, rules.reversed(), shuffled] {
    found = within_limits(shape, Limits { cpu: :total(15s) }, () => {
      nearest.repair(Grammar(rules[0].name, ordered), input, cost)?.cost
    }) else return false

    if found != cost { panic("it isn't the cheapest correction") }
  }

  true
}

fn main() -> u8 {
  passed = [
    is_quick("precedence", precedence(10_000), "( x op1 x op9999 ? ) op5000 x", 1),
    is_quick("vocabulary", vocabulary(250_000), "w1 ?", 1),
    is_quick("nesting", rules_of(nesting_rules(200_000, "")), "", 400_000),
  ]

  if passed.has(false) { 1 } else { 0 }
}
