// Compares the package with a second model, on larger grammars and longer inputs. This one has no
// limit on a sentence's size. It shares no code with the package, and goes about the job another
// way: it takes each rule whole, and deletes a token along with the next one that's kept.

import nearest { Costs, Rule, Symbol, Token }
import random
import ./model { Price, checked_repair, deletion, edited, insertion, replacement }

// One is spelled like a name, and no grammar here has the last one.
const kinds: List<Text> = ["a", "b", "c", "d", "A", "?"]
const names: List<Text> = ["S", "A", "B", "C", "D", "E", "F", "G", "H", "I"]

// For each place in the input, the best price for getting there, or none if there's no way.
type Prices = List<Price?>

fn Model.unreached(self) -> Prices { List.filled(@input.size + 1, none) }

fn improve(edit best: Price?, price: Price) {
  if best is some(known) and known <= price { return }
  best = price
}

type Model {
  input: [Token],
  costs: read Costs,
  // Where a name can get to, from each place that it starts at.
  known: Map<(Text, Int), Prices> = Map(),
}

fn Model.after_deletions(self, take prices: Prices) -> Prices {
  for at, token in @input {
    if prices[at] is some(price) and not token.is_fixed {
      further = edited(price, deletion(@costs, token.kind))
      improve(edit prices[at + 1], further)
    }
  }

  prices
}

fn Model.after_token(self, kind: Str, prices: Prices) -> Prices {
  var next = @unreached()
  for at, reached in @after_deletions(prices) {
    price = reached else continue
    improve(edit next[at], edited(price, insertion(@costs, kind)))
    token = @input.get(at) else continue
    if token.kind == kind { improve(edit next[at + 1], price) }
    if not token.is_fixed {
      improve(edit next[at + 1], edited(price, replacement(@costs, token.kind, kind)))
    }
  }

  next
}

fn Model.after_name(self, name: Str, prices: Prices) -> Prices {
  var next = @unreached()
  for start, reached in prices {
    first = reached else continue
    onward = @known.get((name, start)) else continue
    for end in start..onward.size {
      if onward[end] is some(rest) {
        improve(edit next[end], (first.0 + rest.0, first.1 + rest.1))
      }
    }
  }

  next
}

// Returns whether the rule gave its name a better price for any stretch from this start.
fn Model.learn(edit self, rule: Rule, start: Int) -> Bool {
  var prices = @unreached()
  prices[start] = (0, 0)
  for symbol in rule.body {
    prices = match symbol {
      :token(kind) => @after_token(kind, prices)
      :name(name) => @after_name(name, prices)
    }
  }

  before = @known.get((rule.name, start)) else @unreached()
  for end, reached in before {
    if reached is some(price) { improve(edit prices[end], price) }
  }

  is_better = prices != before
  @known[(rule.name, start)] = prices
  is_better
}

fn best_price(rules: [Rule], input: [Token], costs: Costs) -> Price? {
  var model = Model { input, costs }
  for start in reverse 0..input.size + 1 {
    var has_learned = true
    while has_learned {
      has_learned = false
      for rule in rules {
        if model.learn(rule, start) { has_learned = true }
      }
    }
  }

  model.after_deletions(model.known[("S", 0)])[input.size]
}

// The two have to agree exactly, with the limit at the best cost, just below it and far above it.
fn compare(rules: [Rule], input: [Token], costs: Costs) {
  best = best_price(rules, input, costs)
  expect checked_repair(rules, input, costs, 1 << 50)?.1 == best
  (cost, _) = best else return
  expect checked_repair(rules, input, costs, cost)?.1 == best
  if cost > 0 { expect checked_repair(rules, input, costs, cost - 1) is none }
}

// Any rule may be empty, recursive, cyclic or of no use. But a name's first rule only uses the
// names after it, so that every name has a sentence.
fn random_rules(edit rng: random.Rng) -> List<Rule> {
  count = 4 + rng.below(names.size - 3)
  var rules = List<Rule>()
  for at in 0..count * 2 + rng.below(count) {
    lowest = if at < count { at + 1 } else { 0 }
    var body = List<Symbol>()
    for _ in 0..rng.below(if at < count { 4 } else { 8 }) {
      body.push(
        if lowest == count or rng.below(2) == 0 {
          :token(kinds[rng.below(kinds.size - 1)])
        } else {
          :name(names[lowest + rng.below(count - lowest)])
        }
      )
    }

    rules.push(Rule { name: names[at % count], body })
  }

  rules
}

// Expands names at random, and finishes with each name's first rule.
fn random_sentence(edit rng: random.Rng, rules: [Rule]) -> List<Text> {
  var sentence = List<Text>(), pending: List<Symbol> = [:name("S")], choices = 12
  while pending.pop() is some(symbol) {
    match symbol {
      :token(kind) => sentence.push(kind)
      :name(name) => {
        own = rules.filter(rule => rule.name == name)
        pending.extend(own[if choices > 0 { rng.below(own.size) } else { 0 }].body.reversed())
        choices -= 1
      }
    }
  }

  sentence
}

fn random_kind(edit rng: random.Rng) -> Text { kinds[rng.below(kinds.size)] }

fn as_input(edit rng: random.Rng, sentence: [Text]) -> List<Token> {
  List.filled_by(sentence.size, at => {
    Token { kind: sentence[at], text: "#{at}", is_fixed: rng.below(8) == 0 }
  })
}

// The costs are small enough to tie, or too large for 32 bits.
fn random_costs(edit rng: random.Rng) -> Costs {
  unit = if rng.below(4) == 0 { (1 << 40) + 1 } else { 1 }
  var costs = Costs {
    insert: rng.below(4) * unit,
    delete: rng.below(4) * unit,
    replace: rng.below(6) * unit,
  }

  for _ in 0..rng.below(5) {
    costs.insert_by_kind[random_kind(edit rng)] = rng.below(6)
    costs.delete_by_kind[random_kind(edit rng)] = rng.below(6) * unit
    costs.replace_by_kinds[(random_kind(edit rng), random_kind(edit rng))] = rng.below(6)
  }

  costs
}

// Makes a few sentences, and returns the longest that has at most this many tokens.
fn long_sentence(edit rng: random.Rng, rules: [Rule], most: Size) -> List<Text>? {
  sentences = List.filled_by(20, _ => random_sentence(edit rng, rules))
  try sentences.filter(sentence => sentence.size <= most).max_by(sentence => sentence.size)
}

test "a long sentence with a few slips agrees with the model" (seed: u64) {
  set_time_limit(120s)
  var rng = random.new(seed)
  var rules = random_rules(edit rng)
  var words = long_sentence(edit rng, rules, 30) else []
  for _ in 0..rng.below(4) {
    words.insert(rng.below(words.size + 1), random_kind(edit rng))
  }

  for _ in 0..rng.below(3) {
    if not words.is_empty() { words.remove(rng.below(words.size)) }
  }

  rng.shuffle(edit rules)
  compare(rules, as_input(edit rng, words), random_costs(edit rng))
}

test "a jumble of tokens agrees with the model" (seed: u64) {
  set_time_limit(120s)
  var rng = random.new(seed)
  var rules = random_rules(edit rng)
  words = List.filled_by(7 + rng.below(10), _ => random_kind(edit rng))
  rng.shuffle(edit rules)
  compare(rules, as_input(edit rng, words), random_costs(edit rng))
}

test "a long sentence comes back untouched" (seed: u64) {
  set_time_limit(120s)
  var rng = random.new(seed)
  var rules = random_rules(edit rng)
  input = as_input(edit rng, long_sentence(edit rng, rules, 50) else return)
  rng.shuffle(edit rules)
  (found, price) =
    checked_repair(rules, input, random_costs(edit rng), 0) else panic("the input is valid")
  expect found.tokens == input and price == (0, 0)
}
