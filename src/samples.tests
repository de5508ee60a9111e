// Grammars and inputs for the tests, in a short notation.

import ./grammar { Grammar, Rule, Symbol }
import ./steps { Token }

// Reads rules such as "S = ( S ) S; S =". A word that begins with a capital is a name.
pub fn rules_of(text: Str) -> List<Rule> {
  text.split(';').map(line => {
    (name, body) = line.cut('=')
    Rule { name: name.trim(), body: (body else panic("a rule has an =")).words().map(symbol_of) }
  })
}

fn symbol_of(word: Str) -> Symbol {
  if word[0] is 'A'..='Z' { :name(word) } else { :token(word) }
}

// The first rule's name is the start.
pub fn grammar_of(text: Str) -> Grammar {
  rules = rules_of(text)
  Grammar(rules[0].name, rules)
}

// Reads tokens such as "( n! )", where a ! marks one as fixed.
pub fn tokens_of(text: Str) -> List<Token> {
  text.words().map(word => Token(word.trim_suffix("!"), is_fixed: word.ends_with("!")))
}

pub const arithmetic = "E = E + T; E = T; T = T * F; T = F; F = n; F = ( E )"
pub const brackets = "S = ( S ) S; S ="

// Each rule uses the next one twice, so the only tree for A0 has about 2^levels nodes.
pub fn doubling_rules(levels: Size, last_body: Str) -> Text {
  rules = List.filled_by(levels, n => "A{n} = A{n + 1} A{n + 1}")
  "{rules.join(";")}; A{levels} = {last_body}"
}
