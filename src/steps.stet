// Tokens, the steps that turn one sequence of them into another, and what those steps cost.

// A grammar only looks at a token's kind. Its text is the caller's, and is carried into the tree.
// A fixed token is never deleted or replaced.
pub data Token { kind: Text, text: Text, is_fixed: Bool = false }

// A token that's spelled like its kind, such as "+".
pub fn Token.new(kind: Str, is_fixed: Bool = false) -> Token {
  Token { kind, text: kind, is_fixed }
}

// For any kind, the text that an added token of that kind gets.
pub type Spellings = Map<Text, Text>

// The token that's inserted, or put in place of another, where the grammar calls for this kind.
internal fn added_token(spellings: Spellings, kind: Str) -> Token {
  if spellings.get(kind) is some(text) { Token { kind, text } } else { Token(kind) }
}

// A correction goes through the input from left to right, and keeps, deletes or replaces each token
// once. Every step but `keep` is an edit.
pub type Step =
  | keep(token: Token)
  | insert(added: Token)
  | delete(removed: Token)
  | replace(removed: Token, added: Token)

internal fn Step.is_allowed(self) -> Bool {
  match self {
    :keep(_) | :insert(_) => true
    :delete(removed) | :replace(removed, _) => not removed.is_fixed
  }
}

// The token that a step ends with.
internal fn Step.made(self) -> read Token? {
  if self is :keep(token) | :insert(token) | :replace(_, token) { token } else { none }
}

pub type Cost = Int where it >= 0

// The cost of each kind of edit. The maps override those for particular kinds of token.
pub data Costs {
  insert: Cost = 1,
  delete: Cost = 1,
  replace: Cost = 1,
  insert_by_kind: Map<Text, Cost> = Map(),
  delete_by_kind: Map<Text, Cost> = Map(),
  // A key is the kind that's removed, and then the kind that's added.
  replace_by_kinds: Map<(Text, Text), Cost> = Map(),
}

pub fn Costs.of(self, step: Step) -> Cost {
  claim result == price(self, step)

  match step {
    :keep(_) => 0
    :insert(added) => @insert_by_kind.get(added.kind) else @insert
    :delete(removed) => @delete_by_kind.get(removed.kind) else @delete
    :replace(removed, added) => @replace_by_kinds.get((removed.kind, added.kind)) else @replace
  }
}

pub fn cost_of(costs: Costs, steps: [Step]) -> Cost {
  proved require total_cost(costs, steps) <= Int.max_value()
  claim result == total_cost(costs, steps)

  var total: Cost = 0
  for step in steps { total += costs.of(step) }
  total
}

// The tokens that some steps end with.
pub fn corrected(steps: [Step]) -> List<Token> {
  claim result == target(steps)

  var tokens = List<Token>()
  for step in steps {
    if step.made() is some(token) { tokens.push(token) }
  }

  tokens
}

// The package's claims are written in terms of these definitions.

// The tokens that some steps begin with.
pub spec fn source(steps: [Step]) -> [Token] { steps.flat_map(step => step.before()) }

// The tokens that they end with.
pub spec fn target(steps: [Step]) -> [Token] { steps.flat_map(step => step.after()) }

internal spec fn Step.before(self) -> [Token] {
  match self {
    :keep(token) | :delete(token) | :replace(token, _) => [token]
    :insert(_) => []
  }
}

internal spec fn Step.after(self) -> [Token] {
  match self {
    :keep(token) | :insert(token) | :replace(_, token) => [token]
    :delete(_) => []
  }
}

// What README.md says that a step costs. It mustn't call `Costs.of`, which is checked against it.
pub spec fn price(costs: Costs, step: Step) -> Int {
  claim result >= 0

  match step {
    :insert(added) if costs.insert_by_kind.has(added.kind) => costs.insert_by_kind[added.kind]
    :delete(removed) if costs.delete_by_kind.has(removed.kind) => costs.delete_by_kind[removed.kind]
    :replace(removed, added) if costs.replace_by_kinds.has((removed.kind, added.kind)) =>
      costs.replace_by_kinds[(removed.kind, added.kind)]
    :insert(_) => costs.insert
    :delete(_) => costs.delete
    :replace(_, _) => costs.replace
    :keep(_) => 0
  }
}

pub spec fn total_cost(costs: Costs, steps: [Step]) -> Int { steps.sum(step => price(costs, step)) }

pub spec fn edit_count(steps: [Step]) -> Int { steps.count(step => step is not :keep(_)) }

pub spec fn spares_fixed(steps: [Step]) -> Bool {
  every step in steps {
    if step is :delete(removed) | :replace(removed, _) { not removed.is_fixed }
  }
}

// No token that's added is fixed. Each has its kind's spelling, or else is spelled like its kind.
// This mustn't call `added_token`, which is checked against it.
pub spec fn adds_as_spelled(spellings: Spellings, steps: [Step]) -> Bool {
  every step in steps {
    if step is :insert(added) | :replace(_, added) {
      not added.is_fixed
        and added.text == if spellings.has(added.kind) { spellings[added.kind] } else { added.kind }
    }
  }
}

// No token is replaced by one of its own kind.
pub spec fn changes_kinds(steps: [Step]) -> Bool {
  every step in steps {
    if step is :replace(removed, added) { removed.kind != added.kind }
  }
}

// They have the same kinds and texts, in order.
pub spec fn read_the_same(tokens: [Token], others: [Token]) -> Bool {
  tokens.size == others.size and every at, token in tokens {
    token.kind == others[at].kind and token.text == others[at].text
  }
}

pub spec fn fixed_in(tokens: [Token]) -> [Token] { tokens.filter(token => token.is_fixed) }

pub proof fn keeping_all(costs: Costs, tokens: [Token], steps: [Step]) {
  require steps == tokens.map(token => Step.keep(token))
  claim source(steps) == tokens and target(steps) == tokens and spares_fixed(steps)
  claim edit_count(steps) == 0 and total_cost(costs, steps) == 0
}

// A caller who sets no costs is charged for each edit once, and for nothing else.
pub proof fn default_costs_count_edits(steps: [Step]) {
  claim total_cost(Costs {}, steps) == edit_count(steps)
}

// How a token is spelled, or whether it's fixed, never changes a cost.
pub proof fn only_kinds_are_priced(costs: Costs, token: Token, alike: Token, other: Token) {
  require token.kind == alike.kind
  claim costs.of(:insert(token)) == costs.of(:insert(alike))
  claim costs.of(:delete(token)) == costs.of(:delete(alike))
  claim costs.of(:replace(token, other)) == costs.of(:replace(alike, other))
  claim costs.of(:replace(other, token)) == costs.of(:replace(other, alike))
}

pub proof fn edits_have_tokens(steps: [Step]) {
  claim edit_count(steps) <= source(steps).size + target(steps).size
}

pub proof fn no_edits_change_nothing(steps: [Step]) {
  claim if edit_count(steps) == 0 { target(steps) == source(steps) }
}
