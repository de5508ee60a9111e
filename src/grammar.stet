// A caller's context-free grammar, and the rows that a chart needs for it.

part operators

// One item of a rule's body: a token of some kind, or whatever the rules for a name derive.
pub type Symbol = token(kind: Text) | name(name: Text)

// One way to derive a name. A name with several alternatives has a rule for each.
pub data Rule { name: Text, body: List<Symbol> }

// A name that no rule defines is nearly always misspelled. Left alone, it would silently take
// sentences out of the grammar.
pub data UndefinedName { name: Text }

UndefinedName is Shown {
  fn text(self) -> Text { "the grammar has no rule for \"{@name}\"" }
}

// A row stands for a phrase, which is a sequence of symbols. A rule's body is split into pairs, so
// that a chart only ever has to join two stretches of input, however long the rule is.
internal type Row =
  | nothing
  | token(kind: Text)
  | name(name: Text, rules: List<Size>)
  | pair(left: Size, right: Size)

// What a row is for in a tidy chart. See tidy.stet.
internal type Role =
  | plain
  // The name at the end of a right-recursive rule, or a pair that ends with it.
  | operand
  // The start, which also has the tokens that are deleted at the end of the input.
  | whole

pub type Grammar {
  pub readonly start: Text,
  pub readonly rules: List<Rule>,
  internal readonly rows: List<Row>,
  internal readonly roles: List<Role>,
  // The rules that an operand may not use.
  internal readonly left_recursive: Set<Size>,
  internal readonly start_row: Size,
  // The row of each rule's body.
  internal readonly body_rows: List<Size>,
  // For each row, the rows that are made directly from it.
  internal readonly users: List<List<Size>>,
  // Every row, each after its parts as far as cycles allow.
  internal readonly order: List<Size>,
  internal readonly phrases: ProofOnly<List<List<Symbol>>>,
}
  claim is_closed(@start, @rules) and have_phrases(@rules, @rows, @phrases)
  claim have_roles(@rows, @roles) and end_as_allowed(@start, @rules, @body_rows, @roles)
  claim every rule in @left_recursive { is_left_recursive(@rules, rule) }
  claim @start_row < @rows.size and @phrases[@start_row] == [Symbol.name(@start)]
  claim are_bodies(@rules, @body_rows, @phrases) and @body_rows.size == @rules.size
  claim @users.size == @rows.size and lists_users(@users, @rows, @body_rows)
  claim every users in @users { are_below(users, @rows.size) }
  claim lists_all(@order, @rows.size)

// Any context-free grammar will do. It may be ambiguous or recursive, and have empty rules.
pub fn Grammar.new(start: Str, rules: [Rule]) -> Grammar fails UndefinedName {
  claim never panics
  claim terminates
  claim if succeeds { result.start == start and result.rules == rules }
  claim succeeds
    == (defines(rules, start) and every rule in rules { are_defined(rules, rule.body) })

  grammar_for(start, rules, is_tidy: false)
}

// The same rules, with the rows that a tidy chart needs.
internal fn tidied(grammar: Grammar) -> Grammar {
  claim is_tidied_from(result, grammar)

  grammar_for(grammar.start, grammar.rules, is_tidy: true) catch _ {
    panic("its names are defined")
  }
}

fn grammar_for(start: Str, rules: [Rule], is_tidy: Bool) -> Grammar fails UndefinedName {
  claim succeeds == is_closed(start, rules)
  claim if succeeds {
    result.start == start
      and result.rules == rules
      and (result.roles[result.start_row] == :whole) == is_tidy
  }

  var builder = Builder { rules: proof_only(rules), rules_by_name: rules_by_name(rules) }
  start_row = builder.add_symbol(:name(start), if is_tidy { :whole } else { :plain })
  operators = if is_tidy { operators_in(start, rules) } else { Operators {} }
  var body_rows = List<Size>()
  for index, rule in rules {
    role: Role = if operators.right_recursive.has(index) { :operand } else { :plain }
    body_rows.push(builder.add_body(rule.body, role))
  }

  users = users_of(builder.rows, body_rows)
  order = parts_first(builder.rows, body_rows)
  Grammar {
    start,
    rules,
    rows: builder.rows,
    roles: builder.roles,
    left_recursive: operators.left_recursive,
    start_row,
    body_rows,
    users,
    order,
    phrases: builder.phrases,
  }
}

fn users_of(rows: [Row], body_rows: [Size]) -> List<List<Size>> {
  proved require are_below(body_rows, rows.size)
  proved require every row in rows { refers_within(row, rows.size, body_rows.size) }
  claim result.size == rows.size and lists_users(result, rows, body_rows)
  claim every users in result { are_below(users, rows.size) }

  var users = List.filled(rows.size, List<Size>())
  for user, row in rows {
    parts = parts_of(row, body_rows)
    for at, part in parts {
      invariant every earlier in 0..at {
        parts[earlier] < users.size and users[parts[earlier]].has(user)
      }

      users[part].push(user)
    }
  }

  users
}

// A depth-first postorder. The graph library has one, but it isn't proved never to panic.
fn parts_first(rows: [Row], body_rows: [Size]) -> List<Size> {
  proved require every row in rows { refers_within(row, rows.size, body_rows.size) }
  proved require are_below(body_rows, rows.size)
  claim lists_all(result, rows.size)

  var order = List<Size>(), is_seen = List.filled(rows.size, false)
  var pending = List.filled_by(rows.size, at => Visit.enter(rows.size - 1 - at))
  while pending.pop() is some(visit) {
    invariant is_seen.size == rows.size and are_below(order, rows.size)
    invariant every each in pending { each is :enter(row) | :leave(row) and row < rows.size }
    invariant every row: Size {
      if row < rows.size {
        if is_seen[row] {
          order.has(row) or pending.has(:leave(row))
        } else {
          pending.get(rows.size - 1 - row) == :enter(row)
        }
      }
    }

    decreases (is_seen.count(seen => not seen), pending.size)

    match visit {
      :leave(row) => order.push(row)
      :enter(row) => if not is_seen[row] {
        is_seen[row] = true
        pending.push(:leave(row))
        pending.append(parts_of(rows[row], body_rows).map(part => Visit.enter(part)))
      }
    }
  }

  order
}

type Visit = enter(row: Size) | leave(row: Size)

fn parts_of(row: Row, body_rows: [Size]) -> List<Size> {
  proved require if row is :name(_, rules) { are_below(rules, body_rows.size) }
  claim every part: Size { result.has(part) == is_part(part, row, body_rows) }

  match row {
    :nothing | :token(_) => []
    :name(_, rules) => rules.map(rule => body_rows[rule])
    :pair(left, right) => [left, right]
  }
}

fn rules_by_name(rules: [Rule]) -> Map<Text, List<Size>> {
  claim is_index(result, rules)

  var by_name = Map<Text, List<Size>>()
  for index, rule in rules {
    invariant is_index(by_name, rules[..index])

    by_name.get_or_insert(rule.name, []).push(index)
  }

  by_name
}

// Each method returns the row of a phrase. Equal phrases share a row, so rules that begin alike
// share their work.
type Builder {
  rules_by_name: Map<Text, List<Size>>,
  rows: List<Row> = [],
  roles: List<Role> = [],
  positions: Map<(Row, Role), Size> = Map(),
  // A name's row lists all its rules, so it's too slow to make and look up for each use.
  name_positions: Map<(Text, Role), Size> = Map(),
  rules: ProofOnly<List<Rule>>,
  phrases: ProofOnly<List<List<Symbol>>> = proof_only([]),
}
  claim is_index(@rules_by_name, @rules)
  claim have_phrases(@rules, @rows, @phrases) and have_roles(@rows, @roles)
  claim every key, position in @positions {
    position < @rows.size and key == (@rows[position], @roles[position])
  }
  claim every key, position in @name_positions {
    @stands_for(position, [Symbol.name(key.0)], key.1) and defines(@rules, key.0)
  }
  claim every method { @extends(old self) }

fn Builder.add_body(edit self, body: [Symbol], role: Role) -> Size fails UndefinedName {
  proved require role == :plain or (role == :operand and body.last() is some(:name(_)))
  claim succeeds == are_defined(@rules, body)
  claim if succeeds { @stands_for(result, body, role) }

  if body.is_empty() { return @add_row(:nothing, :plain) }
  var left = @add_symbol(body[0], role_after(body, 1, role))
  for at in 1..body.size {
    invariant @extends(old self) and @stands_for(left, body[..at], role_after(body, at, role))

    right = @add_symbol(body[at], role_after(body, at + 1, role))
    left = @add_row(:pair(left, right), role_after(body, at + 1, role))
  }

  left
}

// The role of a body's first few symbols, given that of the whole.
fn role_after(body: [Symbol], count: Size, role: Role) -> Role {
  if count == body.size { role } else { :plain }
}

fn Builder.add_symbol(edit self, symbol: Symbol, role: Role) -> Size fails UndefinedName {
  proved require role == :plain or symbol is :name(_)
  claim fails == (symbol is :name(name) and not defines(@rules, name))
  claim if succeeds { @stands_for(result, [symbol], role) }

  match symbol {
    :token(kind) => @add_row(:token(kind), :plain)
    :name(name) => {
      if @name_positions.get((name, role)) is some(position) { return position }
      rules = @rules_by_name.get(name) else fail UndefinedName { name }
      position = @add_row(:name(name, rules), role)
      @name_positions[(name, role)] = position
      position
    }
  }
}

fn Builder.add_row(edit self, take row: Row, role: Role) -> Size {
  proved require is_row(@rules, row, @rows.size) and may_have(row, role, @roles)
  claim @stands_for(result, phrase_of(old row, old @phrases), role)

  if @positions.get((row, role)) is some(position) { return position }
  position = @rows.size
  @phrases = proof_only(@phrases + [phrase_of(row, @phrases)])
  @positions[(row, role)] = position
  @rows.push(row)
  @roles.push(role)
  position
}

// The claims above are written in terms of these definitions.

pub spec fn defines(rules: [Rule], name: Str) -> Bool {
  any rule in rules { rule.name == name }
}

pub spec fn are_defined(rules: [Rule], body: [Symbol]) -> Bool {
  every symbol in body {
    if symbol is :name(name) { defines(rules, name) }
  }
}

internal spec fn is_tidied_from(tidy: Grammar, given: Grammar) -> Bool {
  tidy.start == given.start and tidy.rules == given.rules and tidy.roles[tidy.start_row] == :whole
}

spec fn is_closed(start: Str, rules: [Rule]) -> Bool {
  defines(rules, start) and every rule in rules { are_defined(rules, rule.body) }
}

spec fn Builder.stands_for(self, row: Size, phrase: [Symbol], role: Role) -> Bool {
  @phrases.get(row) == phrase and @roles.get(row) == role
}

spec fn Builder.extends(self, before: Builder) -> Bool {
  @rules == before.rules
    and before.phrases.is_prefix_of(@phrases)
    and before.roles.is_prefix_of(@roles)
}

spec fn may_have(row: Row, role: Role, roles: [Role]) -> Bool {
  match row {
    :nothing | :token(_) => role == :plain
    :name(_, _) => true
    :pair(left, right) => roles.get(left) == :plain and roles.get(right) == role and role != :whole
  }
}

spec fn have_roles(rows: [Row], roles: [Role]) -> Bool {
  roles.size == rows.size and every at, row in rows { may_have(row, roles[at], roles) }
}

spec fn end_as_allowed(start: Text, rules: [Rule], body_rows: [Size], roles: [Role]) -> Bool {
  body_rows.size <= rules.size and every index, row in body_rows {
    roles.get(row) == :plain
      or (roles.get(row) == :operand and is_right_recursive(start, rules, index))
  }
}

// The indexes are those of all the name's rules, and of no others.
internal spec fn are_rules_of(indexes: [Size], name: Str, rules: [Rule]) -> Bool {
  (every index in indexes { index < rules.size and rules[index].name == name })
    and every index: Size {
      if index < rules.size and rules[index].name == name { indexes.has(index) }
    }
}

spec fn is_index(by_name: Map<Text, List<Size>>, rules: [Rule]) -> Bool {
  (every rule in rules { by_name.has(rule.name) })
    and every name, indexes in by_name { indexes.size > 0 and are_rules_of(indexes, name, rules) }
}

// A pair's parts come before it.
internal spec fn is_row(rules: [Rule], row: Row, position: Int) -> Bool {
  match row {
    :nothing | :token(_) => true
    :name(name, indexes) => are_rules_of(indexes, name, rules)
    :pair(left, right) => left < position and right < position
  }
}

internal spec fn phrase_of(row: Row, phrases: [List<Symbol>]) -> [Symbol] {
  match row {
    :nothing => []
    :token(kind) => [Symbol.token(kind)]
    :name(name, _) => [Symbol.name(name)]
    :pair(left, right) => (phrases.get(left) else []) + (phrases.get(right) else [])
  }
}

internal spec fn have_phrases(rules: [Rule], rows: [Row], phrases: [List<Symbol>]) -> Bool {
  phrases.size == rows.size and every at, row in rows {
    is_row(rules, row, at) and phrases[at] == phrase_of(row, phrases)
  }
}

spec fn are_bodies(rules: [Rule], body_rows: [Size], phrases: [List<Symbol>]) -> Bool {
  body_rows.size <= rules.size
    and every index, row in body_rows { row < phrases.size and phrases[row] == rules[index].body }
}

internal spec fn is_part(part: Int, row: Row, body_rows: [Size]) -> Bool {
  match row {
    :nothing | :token(_) => false
    :name(_, rules) => any rule in rules { rule < body_rows.size and body_rows[rule] == part }
    :pair(left, right) => part == left or part == right
  }
}

internal spec fn lists_users(users: [List<Size>], rows: [Row], body_rows: [Size]) -> Bool {
  every user, row in rows {
    every part in 0..users.size {
      if is_part(part, row, body_rows) { users[part].has(user) }
    }
  }
}

internal spec fn lists_all(indexes: [Size], count: Int) -> Bool {
  are_below(indexes, count) and every index: Size {
    if index < count { indexes.has(index) }
  }
}

spec fn are_below(indexes: [Size], limit: Int) -> Bool {
  every index in indexes { index < limit }
}

spec fn refers_within(row: Row, row_count: Int, rule_count: Int) -> Bool {
  match row {
    :nothing | :token(_) => true
    :name(_, rules) => are_below(rules, rule_count)
    :pair(left, right) => left < row_count and right < row_count
  }
}
