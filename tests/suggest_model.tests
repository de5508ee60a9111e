// Compares `suggest` with a slow model, which calls none of the package's code. The model lists the
// grammar's short sentences, and every way that edits can make the input read as each of them.

import random
import /nearest { Costs, Grammar, Rule, Spellings, Suggestions, Symbol, Token, TooLarge, suggest }
import /src/chart { Problem }
import /src/patience { Patience }
import /src/samples
import ./model { Price, checked_price, deletion, edited, insertion, node_count, replacement }

// The model only sees sentences of up to this many tokens.
const longest = 5

// Sentences, each with the nodes of its smallest parse.
type Language = Map<List<Text>, Int>

// Each token's kind and text.
type Reading = List<(Text, Text)>

// A cost, a number of edits and a number of nodes.
type Rank = (Int, Int, Int)

fn keep_least<K: Key + Copy, V: Ordered + Plain>(edit least: Map<K, V>, key: K, value: V) {
  from key

  if least.get(key) is some(known) and known <= value { return }
  least[key] = value
}

fn language_of(rules: [Rule]) -> Language {
  var known = Map.of(rules, rule => (rule.name, Language()))
  loop {
    before = copy known
    for rule in rules {
      for sentence, nodes in derived(rule.body, known) {
        keep_least(edit known[rule.name], sentence, nodes + 1)
      }
    }

    if known == before { return known["S"] }
  }
}

fn derived(body: [Symbol], known: Map<Text, Language>) -> Language {
  var heads: Language = Map.of_pairs([([], 0)])
  for symbol in body {
    tails: Language = match symbol {
      :token(kind) => Map.of_pairs([([kind], 1)])
      :name(name) => known[name]
    }

    var longer = Language()
    for head, head_nodes in heads {
      for tail, tail_nodes in tails {
        if head.size + tail.size <= longest {
          keep_least(edit longer, head + tail, head_nodes + tail_nodes)
        }
      }
    }

    heads = longer
  }

  heads
}

fn added_text(spellings: Spellings, kind: Text) -> Text { spellings.get(kind) else kind }

// Every reading with the sentence's kinds that edits can reach, at its best price.
fn readings(
  input: [Token],
  sentence: [Text],
  costs: Costs,
  spellings: Spellings,
) -> Map<Reading, Price> {
  var table = List.filled(input.size + 1, List.filled(sentence.size + 1, Map<Reading, Price>()))
  table[0][0][Reading()] = (0, 0)
  for i in 0..=input.size {
    for j in 0..=sentence.size {
      for head, price in copy table[i][j] {
        if input.get(i) is some(token) and not token.is_fixed {
          keep_least(edit table[i + 1][j], head, edited(price, deletion(costs, token.kind)))
        }

        kind = sentence.get(j) else continue
        added = head + [(kind, added_text(spellings, kind))]
        keep_least(edit table[i][j + 1], added, edited(price, insertion(costs, kind)))
        token = input.get(i) else continue
        if token.kind == kind {
          keep_least(edit table[i + 1][j + 1], head + [(kind, token.text)], price)
        } else if not token.is_fixed {
          replaced = edited(price, replacement(costs, token.kind, kind))
          keep_least(edit table[i + 1][j + 1], added, replaced)
        }
      }
    }
  }

  table[input.size][sentence.size]
}

fn ranks_of(
  language: Language,
  input: [Token],
  costs: Costs,
  spellings: Spellings,
) -> Map<Reading, Rank> {
  var ranks = Map<Reading, Rank>()
  for sentence, nodes in language {
    for reading, price in readings(input, sentence, costs, spellings) {
      ranks[reading] = (price.0, price.1, nodes)
    }
  }

  ranks
}

data Request {
  input: List<Token>,
  costs: Costs,
  max_cost: Size,
  count: Size,
  margin: Size?,
  spellings: Spellings,
  // These requests are too small to need a tidy chart, unless they're given less patience.
  patience: Patience?,
}

fn Request.answer(self, grammar: Grammar, max_nodes: Size = 1_000_000) -> Suggestions {
  found = suggest(grammar, @input, @max_cost, @count, @costs, max_nodes, @margin, @spellings)
  patience = @patience else return found
  first = found.repairs.first() else return found
  if first.edits.is_empty() { return found }

  problem = Problem(grammar, @input, @costs, @max_cost, @spellings)
  reach = min(@max_cost, first.cost + (@margin else @max_cost))
  limits = nearest.Limits { reach, count: @count, max_nodes }
  nearest.suggestions_from(problem, chart.fill(problem), first, limits, patience)
}

fn compare(rules: [Rule], language: Language, request: Request) {
  compare_once(rules, language, Request { ..request, patience: none })
  compare_once(rules, language, request)
}

// Where a suggestion is too long for the model, it's only seen to be real, new and in order.
fn compare_once(rules: [Rule], language: Language, request: Request) {
  Request { input, costs, max_cost, count, margin, spellings, .. } = request
  grammar = Grammar("S", rules)
  found = request.answer(grammar)
  expect found.repairs.first()
    == nearest.repair(grammar, input, max_cost, costs, spellings: spellings)
  expect found.repairs.first()?.cost == nearest.repair(grammar, input, max_cost, costs)?.cost
  expect found.repairs.size == count or (found.is_complete and found.repairs.size < count)
  if language.has(input.map(token => token.kind)) {
    expect found.is_complete and found.repairs.map(each => each.tokens) == [input]
    return
  }

  expected = ranks_of(language, input, costs, spellings)
  var reach: Int = max_cost, listed = Map<Reading, Rank>()
  if found.repairs.first() is some(first) and margin is some(extra) {
    reach = min(reach, first.cost + extra)
  }

  for each in found.repairs {
    (cost, edits) = checked_price(rules, input, costs, reach, each)
    for step in each.steps {
      if step is :insert(added) | :replace(_, added) {
        expect added.text == added_text(spellings, added.kind) and not added.is_fixed
      }
    }

    reading = each.tokens.map(token => (token.kind, token.text))
    expect not listed.has(reading)
    listed[reading] = (cost, edits, node_count(each.tree))
    if reading.size <= longest { expect expected.get(reading) == listed[reading] }
  }

  ranks = listed.values()
  expect ranks.is_sorted()
  for reading, rank in expected {
    if rank.0 <= reach and not listed.has(reading) {
      expect not found.is_complete and rank >= ranks[ranks.size - 1]
    }
  }

  // A list that isn't complete has more to show, and showing it moves nothing.
  more = Request { ..request, count: count + 1 }.answer(grammar)
  expect if found.is_complete {
    more == found
  } else {
    more.repairs[..more.repairs.size - 1] == found.repairs
  }

  // A node limit cuts the list just before the first tree that's over it.
  largest = ranks.map(rank => rank.2).max() else return
  fitting = ranks.find_where(rank => rank.2 == largest) else panic("one is the largest")
  if fitting == 0 {
    expect request.answer(grammar, largest - 1) fails TooLarge { .. }
  } else {
    expect request.answer(grammar, largest - 1)
      == Suggestions { repairs: found.repairs[..fitting], is_complete: false }
  }
}

// There may be none. A text may be empty, name a kind, or be one that the input has.
fn random_spellings(edit rng: random.Rng) -> Spellings {
  kinds: List<Text> = ["a", "b", "?"]
  texts: List<Text> = ["", "a", "b", "0", "1"]
  var spellings = Spellings()
  for _ in 0..rng.below(4) {
    spellings[kinds[rng.below(kinds.size)]] = texts[rng.below(texts.size)]
  }

  spellings
}

// Some tokens read alike, and some read like those that a repair adds.
fn random_request(edit rng: random.Rng) -> Request {
  Request {
    input: model.random_input(edit rng).first_items(longest).map(token => {
      Token { ..token, text: if rng.below(2) == 0 { token.kind } else { "{rng.below(2)}" } }
    }),
    costs: model.random_costs(edit rng),
    max_cost: rng.below(14),
    count: 1 + rng.below(40),
    margin: if rng.below(2) == 0 { rng.below(4) } else { none },
    spellings: random_spellings(edit rng),
    patience: Patience { effort: rng.below(2) * rng.below(2000) },
  }
}

test "random grammars and requests agree with the model" (seed: u64) {
  set_time_limit(120s)
  var rng = random.new(seed)
  rules = model.random_rules(edit rng)
  language = language_of(rules)
  for _ in 0..5 { compare(rules, language, random_request(edit rng)) }
}

test "operators that may group either way agree with the model" (seed: u64) {
  set_time_limit(120s)
  var rng = random.new(seed)
  rules = samples.rules_of(match seed % 3 {
    0 => "S = S a S; S = b S; S = S A; S = A; A = A A; A = a S a; A = b"
    1 => "S = E; E = A; E = B; E = b; A = E a E; A = E E; B = a E; B = a"
    else => "S = A; S = a B; E = A; E = B; E = E b; E = b; A = a E; B = E a E"
  })

  compare(rules, language_of(rules), random_request(edit rng))
}

test "an ambiguous, cyclic grammar with many sentences agrees with the model" (seed: u64) {
  set_time_limit(120s)
  var rng = random.new(seed)
  rules = samples.rules_of("S = S S; S = a A b; A = A A; A = S; A = a; A = b; A =; S = S")
  compare(rules, language_of(rules), random_request(edit rng))
}
