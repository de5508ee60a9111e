// A caller's context-free grammar, and the rows that a chart needs for it.

// One item of a rule's body: a token of some kind, or whatever the rules for a name derive.
pub type Symbol = token(kind: Text) | name(name: Text)

// One way to derive a name. A name with several alternatives has a rule for each.
pub data Rule { name: Text, body: List<Symbol> }

// A name that no rule defines is nearly always misspelled. Left alone, it would silently take
// sentences out of the grammar.
pub data UndefinedName { name: Text }

UndefinedName is Shown {
  fn text(self) -> Text { "the grammar has no rule for \"{@name}\"" }
}

// A row stands for a phrase, which is a sequence of symbols. A rule's body is split into pairs, so
// that a chart only ever has to join two stretches of input, however long the rule is.
internal type Row =
  | nothing
  | token(kind: Text)
  | name(name: Text, rules: List<Size>)
  | pair(left: Size, right: Size)

pub type Grammar {
  pub readonly start: Text,
  pub readonly rules: List<Rule>,
  internal readonly rows: List<Row>,
  internal readonly start_row: Size,
  // The row of each rule's body.
  internal readonly body_rows: List<Size>,
  // For each row, the rows that are made directly from it.
  internal readonly users: List<List<Size>>,
}

// Any context-free grammar will do. It may be ambiguous or recursive, and have empty rules.
pub fn Grammar.new(start: Str, rules: [Rule]) -> Grammar fails UndefinedName {
  var builder = Builder { rules_by_name: rules_by_name(rules) }
  start_row = builder.add_symbol(:name(start))
  var body_rows = List<Size>()
  for rule in rules { body_rows.push(builder.add_body(rule.body)) }
  users = users_of(builder.rows, body_rows)
  Grammar { start, rules, rows: builder.rows, start_row, body_rows, users }
}

fn users_of(rows: [Row], body_rows: [Size]) -> List<List<Size>> {
  var users = List.filled(rows.size, List<Size>())
  for user, row in rows {
    match row {
      :nothing | :token(_) => {}
      :name(_, rules) => for rule in rules { users[body_rows[rule]].push(user) }
      :pair(left, right) => {
        users[left].push(user)
        users[right].push(user)
      }
    }
  }

  users
}

fn rules_by_name(rules: [Rule]) -> Map<Text, List<Size>> {
  var by_name = Map<Text, List<Size>>()
  for index, rule in rules { by_name.get_or_insert(rule.name, []).push(index) }
  by_name
}

// Each method returns the row of a phrase. Equal phrases share a row, so rules that begin alike
// share their work.
type Builder {
  rules_by_name: Map<Text, List<Size>>,
  rows: List<Row> = [],
  positions: Map<Row, Size> = Map(),
}

fn Builder.add_body(edit self, body: [Symbol]) -> Size fails UndefinedName {
  if body.is_empty() { return @add_row(:nothing) }
  var left = @add_symbol(body[0])
  for at in 1..body.size {
    right = @add_symbol(body[at])
    left = @add_row(:pair(left, right))
  }

  left
}

fn Builder.add_symbol(edit self, symbol: Symbol) -> Size fails UndefinedName {
  match symbol {
    :token(kind) => @add_row(:token(kind))
    :name(name) => {
      rules = @rules_by_name.get(name) else fail UndefinedName { name }
      @add_row(:name(name, rules))
    }
  }
}

fn Builder.add_row(edit self, take row: Row) -> Size {
  if @positions.get(row) is some(position) { return position }
  position = @rows.size
  @positions[row] = position
  @rows.push(row)
  position
}
