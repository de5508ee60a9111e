// Compares the package with a slow model, which is written from SPEC.md and calls none of its code.
// The model lists the grammar's short sentences, and aligns the input with each of them.

import nearest { Costs, Edit, Grammar, Repair, Rule, Symbol, Token, TooLarge, Tree }
import random

// The model only sees sentences of up to this many tokens.
const longest = 6

const kinds: List<Text> = ["a", "b", "?"]  // No grammar here has the last one.
const names: List<Text> = ["S", "A", "B"]

type Sentence = List<Text>

fn sentences(start: Str, rules: [Rule]) -> Set<Sentence> {
  var known = Map<Text, Set<Sentence>>(), count = -1
  for rule in rules { known[rule.name] = Set() }
  while known.values().sum(set => set.size) > count {
    count = known.values().sum(set => set.size)
    for rule in rules {
      found = derived(rule.body, known)
      known[rule.name].add_all(found)
    }
  }

  known[start]
}

fn derived(body: [Symbol], known: Map<Text, Set<Sentence>>) -> Set<Sentence> {
  var heads = Set.of([Sentence()])
  for symbol in body {
    tails: List<Sentence> = match symbol {
      :token(kind) => [[kind]]
      :name(name) => known[name].keys()
    }

    var longer = Set<Sentence>()
    for head in heads {
      for tail in tails {
        if head.size + tail.size <= longest { longer.add(head + tail) }
      }
    }

    heads = longer
  }

  heads
}

// A cost, and then a number of edits.
pub type Price = (Int, Int)

pub fn edited(price: Price, cost: Int) -> Price { (price.0 + cost, price.1 + 1) }

pub fn insertion(costs: Costs, kind: Str) -> Int {
  costs.insert_by_kind.get(kind) else costs.insert
}

pub fn deletion(costs: Costs, kind: Str) -> Int { costs.delete_by_kind.get(kind) else costs.delete }

pub fn replacement(costs: Costs, removed: Str, added: Str) -> Int {
  costs.replace_by_kinds.get((removed, added)) else costs.replace
}

// The textbook table for an edit distance. An entry is none if a fixed token is in the way.
fn distance(input: [Token], sentence: [Text], costs: Costs) -> Price? {
  var table = Map.of_pairs([((0, 0), (0, 0))])
  for i in 0..=input.size {
    for j in 0..=sentence.size {
      var options = List<Price>()
      if table.get((i, j - 1)) is some(price) {
        options.push(edited(price, insertion(costs, sentence[j - 1])))
      }

      if table.get((i - 1, j)) is some(price) and not input[i - 1].is_fixed {
        options.push(edited(price, deletion(costs, input[i - 1].kind)))
      }

      if table.get((i - 1, j - 1)) is some(price) {
        if input[i - 1].kind == sentence[j - 1] { options.push(price) }
        if not input[i - 1].is_fixed {
          options.push(edited(price, replacement(costs, input[i - 1].kind, sentence[j - 1])))
        }
      }

      if options.min() is some(best) { table[(i, j)] = best }
    }
  }

  try table.get((input.size, sentence.size))
}

// Returns a tree's leaves, if it's a parse of the symbol.
fn parsed(rules: [Rule], symbol: Symbol, tree: Tree) -> List<Token>? {
  match tree {
    :leaf(token) => if symbol == :token(token.kind) { [token] } else { none }
    :node(name, index, children) => {
      rule = rules[index]
      if symbol != :name(name) or rule.name != name { return none }
      if rule.body.size != children.size { return none }
      var leaves = List<Token>()
      for at, child in children { leaves.append(try parsed(rules, rule.body[at], child)) }
      leaves
    }
  }
}

// Replays a repair's steps, and returns what they come to.
fn replayed(found: Repair, input: [Token], costs: Costs) -> Price {
  var before = List<Token>(), after = List<Token>(), price = (0, 0)
  for step in found.steps {
    match step {
      :keep(token) => {
        before.push(token)
        after.push(token)
      }
      :insert(added) => {
        after.push(added)
        price = edited(price, insertion(costs, added.kind))
      }
      :delete(removed) => {
        expect not removed.is_fixed
        before.push(removed)
        price = edited(price, deletion(costs, removed.kind))
      }
      :replace(removed, added) => {
        expect not removed.is_fixed
        before.push(removed)
        after.push(added)
        price = edited(price, replacement(costs, removed.kind, added.kind))
      }
    }
  }

  expect before == input and after == found.tokens
  price
}

fn with_edits(input: [Token], edits: [Edit]) -> List<Token> {
  var tokens = copy input
  for change in reverse edits {
    match change {
      :insert(at, added) => tokens.insert(at, added)
      :delete(at, removed) => expect tokens.remove(at) == removed
      :replace(at, removed, added) => expect replace(edit tokens[at], added) == removed
    }
  }

  tokens
}

pub fn node_count(tree: Tree) -> Int {
  if tree is :node(_, _, children) { 1 + children.sum(child => node_count(child)) } else { 1 }
}

// Returns a repair's price, once it's seen to be a real correction within the limit.
pub fn checked_price(
  rules: [Rule],
  input: [Token],
  costs: Costs,
  max_cost: Size,
  found: Repair,
) -> Price {
  expect parsed(rules, :name("S"), found.tree) == found.tokens
  price = replayed(found, input, costs)
  expect price.0 == found.cost and found.cost <= max_cost
  expect price.1 == found.edits.size and with_edits(input, found.edits) == found.tokens
  price
}

// Returns the package's repair and its price, once it's seen to be a real correction.
pub fn checked_repair(
  rules: [Rule],
  input: [Token],
  costs: Costs,
  max_cost: Size,
) -> (Repair, Price)? {
  grammar = Grammar("S", rules)
  found = try nearest.repair(grammar, input, max_cost, costs)
  price = checked_price(rules, input, costs, max_cost, found)

  // It only gives up if that very tree has too many nodes.
  nodes = node_count(found.tree)
  expect nearest.repair(grammar, input, max_cost, costs, nodes) == found
  expect nearest.repair(grammar, input, max_cost, costs, nodes - 1) fails TooLarge { .. }

  // The smallest tree's size can't depend on the order of the rules, or on what was corrected.
  reordered = Grammar("S", rules.reversed())
  expect nearest.repair(reordered, input, max_cost, costs, nodes - 1) fails TooLarge { .. }
  expect nearest.repair(grammar, found.tokens, 0, costs, nodes - 1) fails TooLarge { .. }
  (found, price)
}

// A repair has to be a real correction, and no short sentence may be nearer. So wherever the
// nearest sentence is a short one, the two agree exactly.
fn compare(rules: [Rule], language: Set<Sentence>, input: [Token], costs: Costs, max_cost: Size) {
  best = language.filter_map(sentence => distance(input, sentence, costs)).min()
  (found, price) = checked_repair(rules, input, costs, max_cost) else {
    if best is some(short) { expect short.0 > max_cost }
    return
  }

  if found.tokens.size <= longest { expect best == price }
  if best is some(short) { expect price <= short }
}

// Every name gets a rule, and any of them may be empty, recursive, cyclic or of no use.
pub fn random_rules(edit rng: random.Rng) -> List<Rule> {
  var rules = List<Rule>()
  for at in 0..3 + rng.below(5) {
    var body = List<Symbol>()
    for _ in 0..rng.below(5) {
      body.push(
        if rng.below(2) == 0 { :token(kinds[rng.below(2)]) } else { :name(names[rng.below(3)]) }
      )
    }

    rules.push(Rule { name: names[if at < 3 { at } else { rng.below(3) }], body })
  }

  rng.shuffle(edit rules)
  rules
}

pub fn random_input(edit rng: random.Rng) -> List<Token> {
  List.filled_by(rng.below(7), at => {
    Token { kind: kinds[rng.below(3)], text: "#{at}", is_fixed: rng.below(5) == 0 }
  })
}

pub fn random_costs(edit rng: random.Rng) -> Costs {
  var costs = Costs { insert: rng.below(4), delete: rng.below(4), replace: rng.below(6) }
  for _ in 0..rng.below(3) {
    costs.insert_by_kind[kinds[rng.below(3)]] = rng.below(6)
    costs.delete_by_kind[kinds[rng.below(3)]] = rng.below(6)
    costs.replace_by_kinds[(kinds[rng.below(3)], kinds[rng.below(3)])] = rng.below(6)
  }

  costs
}

test "random grammars, inputs and costs agree with the model" (seed: u64) {
  var rng = random.new(seed)
  rules = random_rules(edit rng)
  language = sentences("S", rules)
  for _ in 0..5 {
    compare(rules, language, random_input(edit rng), random_costs(edit rng), rng.below(12))
  }
}

test "every input of up to four tokens agrees with the model, on balanced brackets" {
  rules = [
    Rule { name: "S", body: [:name("S"), :name("S")] },
    Rule { name: "S", body: [:token("a"), :name("S"), :token("b")] },
    Rule { name: "S", body: [] },
  ]

  language = sentences("S", rules)
  costs = each(Costs {}, Costs { insert: 0, delete: 2, replace: 3 })
  for size in 0..=4 {
    for number in 0..5.pow(size) {
      digits = List.filled_by(size, at => number / 5.pow(at) % 5)
      input = digits.map(digit => Token(kinds[digit % 3], is_fixed: digit >= 3))
      compare(rules, language, input, costs, 3)
    }
  }
}
