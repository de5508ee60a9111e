// Repairs an input that's far longer than any in the tests, whose cheapest correction is known.

import nearest { Costs, Grammar, Rule, Token }

const pairs = 200

fn main() {
  grammar = Grammar("nest", [
    Rule { name: "nest", body: [] },
    Rule { name: "nest", body: [:token("("), :name("nest"), :token(")"), :name("nest")] },
  ])

  // Each "?" has to go, and the nine brackets that are left open can only be closed.
  input = "{"( ".repeat(9)}{"( ? ) ".repeat(pairs)}".words()
    .map(word => Token(word, is_fixed: word == "("))
  costs = Costs { insert: 3, delete: 2, replace: 9 }
  least = 9 * costs.insert + pairs * costs.delete

  found = nearest.repair(grammar, input, least, costs) else panic("the correction was missed")
  if found.cost != least or found.edits.size != 9 + pairs { panic("it isn't the cheapest one") }
  if nearest.repair(grammar, input, least - 1, costs) is not none { panic("the limit was passed") }
}
