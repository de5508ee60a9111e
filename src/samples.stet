// Grammars, inputs and answers in a short notation, for the tests and the scripts alike. It isn't a
// .tests file because a script can't import one. It isn't in test/ because a release has the tests,
// but leaves that folder out.

import ../nearest { Grammar, Rule, Suggestions, Symbol, Token }

// Reads rules such as "S = ( S ) S; S =". A word that begins with a capital is a name.
pub fn rules_of(text: Str) -> List<Rule> {
  require are_rules(text)

  text.split(';').map(line => {
    (name, body) = line.cut('=')
    Rule { name: name.trim(), body: (body else panic("a rule has an =")).words().map(symbol_of) }
  })
}

fn are_rules(text: Str) -> Bool { text.split(';').all(line => line.has('=')) }

fn symbol_of(word: Str) -> Symbol {
  if word[0] is 'A'..='Z' { :name(word) } else { :token(word) }
}

// The first rule's name is the start.
pub fn grammar_of(text: Str) -> Grammar {
  require are_rules(text)

  rules = rules_of(text)
  Grammar(rules[0].name, rules)
}

pub const arithmetic = "E = E + T; E = T; T = T * F; T = F; F = n; F = ( E )"
pub const brackets = "S = ( S ) S; S ="
pub const sums = "Sum = Value; Sum = Sum + Value; Value = number; Value = ( Sum )"

// The rules of bench/main.stet.
pub const formulas = "E = E + T; E = E - T; E = T; T = T * F; T = T / F; T = F; F = n; F = ( E )"

// Rules for the names from A0 to A{levels}. Each but the last has a body made from the next name.
fn layered_rules(levels: Size, last_body: Str, body_for: fn(Str) -> Text) -> Text {
  rules = List.filled_by(levels, n => "A{n} = {body_for("A{n + 1}")}")
  "{rules.join(";")}; A{levels} = {last_body}"
}

// The only tree for A0 is a chain of `levels + 1` nodes, above those of the last body.
pub fn chain_rules(levels: Size, last_body: Str) -> Text {
  layered_rules(levels, last_body, next => next)
}

// The last body is inside this many pairs of brackets, so the tree grows on both sides.
pub fn nesting_rules(levels: Size, last_body: Str) -> Text {
  layered_rules(levels, last_body, next => "( {next} )")
}

// Each rule uses the next one twice. So the tree for A0 has 2^levels copies of the last body, below
// 2^(levels + 1) - 1 nodes.
pub fn doubling_rules(levels: Size, last_body: Str) -> Text {
  layered_rules(levels, last_body, next => "{next} {next}")
}

// Reads tokens such as "( n! )", where a ! marks one as fixed.
pub fn tokens_of(text: Str) -> List<Token> {
  text.words().map(word => Token(word.trim_suffix("!"), is_fixed: word.ends_with("!")))
}

// The same, but a digit is a token of kind "number", as `sums` has it.
pub fn formula(text: Str) -> List<Token> {
  tokens_of(text).map(token => {
    is_number = token.text.get(0) is some(first) and first.is_digit()
    if is_number { Token { ..token, kind: "number" } } else { token }
  })
}

// The words from "w1" on.
pub fn passage(size: Size) -> List<Text> { List.filled_by(size, at => "w{at + 1}") }

pub fn text_of(tokens: [Token]) -> Text { tokens.map(token => token.text).join(" ") }

// The text of each suggestion. A list that isn't complete ends with "...".
pub fn texts_of(found: Suggestions) -> List<Text> {
  var texts = found.repairs.map(each => text_of(each.tokens))
  if not found.is_complete { texts.push("...") }
  texts
}
