// Suggests corrections for formulas, as a spreadsheet's formula field might. Give it formulas as
// arguments, or none to see some samples. A ! after a token marks it as fixed.

import nearest { Costs, Grammar, Repair, Rule, Spellings, Token }

const samples: List<Text> = [
  "2 * (3 + 4)", "2 * (3 + 4]", "(1 + * 2", "1 + 2 )!", "1 2 3", "1 ? ? ? ? ? ?",
]

const max_cost = 8
const max_suggestions = 5
const margin = 1

fn formula_grammar() -> Grammar {
  Grammar("sum", [
    Rule { name: "sum", body: [:name("product")] },
    Rule { name: "sum", body: [:name("sum"), :token("+"), :name("product")] },
    Rule { name: "sum", body: [:name("sum"), :token("-"), :name("product")] },
    Rule { name: "product", body: [:name("value")] },
    Rule { name: "product", body: [:name("product"), :token("*"), :name("value")] },
    Rule { name: "product", body: [:name("product"), :token("/"), :name("value")] },
    Rule { name: "value", body: [:token("number")] },
    Rule { name: "value", body: [:token("("), :name("sum"), :token(")")] },
  ])
}

// The wrong sort of bracket is a likely slip, and a number is the last thing to make up or drop.
const costs = Costs {
  insert: 2,
  delete: 2,
  replace: 3,
  insert_by_kind: Map.of_pairs([("number", 3)]),
  delete_by_kind: Map.of_pairs([("number", 5)]),
  replace_by_kinds: Map.of_pairs([(("[", "("), 1), (("]", ")"), 1)]),
}

// The other kinds can be typed as they are.
const spellings: Spellings = Map.of_pairs([("number", "1")])

// A run of digits is a number, and any other character but a space is a token of its own.
fn tokenize(formula: Str) -> List<Token> {
  var tokens = List<Token>(), is_in_number = false
  for char in formula.chars {
    if char.is_digit() {
      if not is_in_number { tokens.push(Token { kind: "number", text: "" }) }
      tokens[tokens.size - 1].text.push_char(char)
    } else if char == '!' and edit tokens.last() is some(token) {
      token.is_fixed = true
    } else if not char.is_space() {
      tokens.push(Token("{char}"))
    }

    is_in_number = char.is_digit()
  }

  tokens
}

fn suggestions(grammar: Grammar, formula: Str) -> Text {
  found = nearest.suggest(
    grammar,
    tokenize(formula),
    max_cost,
    max_suggestions,
    costs,
    margin: margin,
    spellings: spellings,
  )
  first = found.repairs.first() else return "  no correction costs {max_cost} or less"
  if first.edits.is_empty() { return "  valid\n  {first.tree}" }

  var lines = found.repairs.map(described)
  if not found.is_complete { lines.push("  and there are more") }
  lines.join("\n")
}

fn described(found: Repair) -> Text {
  """
      did you mean {found.tokens.map(token => token.text).join(" ")}
        cost {found.cost}: {found.edits.map(change => "{change}").join(", ")}
        {found.tree}
    """
}

fn main() {
  grammar = formula_grammar()
  formulas = if Env.args().is_empty() { samples } else { Env.args().map(arg => "{arg}") }
  for formula in formulas { Console.print("{formula}\n{suggestions(grammar, formula)}") }
}
