// Times a repair and ten suggestions for a formula that has an error in every seventh token, at the
// sizes that are given as arguments. It fails if a repair is missing, or costs more than undoing
// the errors would.

import nearest { Grammar, Rule, Token }

fn formula_grammar() -> Grammar {
  Grammar("sum", [
    Rule { name: "sum", body: [:name("product")] },
    Rule { name: "sum", body: [:name("sum"), :token("+"), :name("product")] },
    Rule { name: "sum", body: [:name("sum"), :token("-"), :name("product")] },
    Rule { name: "product", body: [:name("value")] },
    Rule { name: "product", body: [:name("product"), :token("*"), :name("value")] },
    Rule { name: "product", body: [:name("product"), :token("/"), :name("value")] },
    Rule { name: "value", body: [:token("n")] },
    Rule { name: "value", body: [:token("("), :name("sum"), :token(")")] },
  ])
}

fn main() {
  grammar = formula_grammar()
  for arg in Env.args() {
    size = arg.to_int() else panic("each argument is a number of tokens")
    var input = "{"( n + n ) * ".repeat(size / 6)}n".words().map(word => Token(word))
    for at in 0..input.size by 7 { input[at] = Token("?") }
    errors = input.count(token => token.kind == "?")

    start = Clock.monotonic()
    found = nearest.repair(grammar, input, errors) else panic("the errors can be undone")
    Console.print("{input.size} tokens, cost {found.cost}, in {Clock.monotonic() - start}")

    restart = Clock.monotonic()
    listed = nearest.suggest(grammar, input, errors + 2, count: 10).repairs.size
    Console.print("  {listed} suggestions in {Clock.monotonic() - restart}")
  }
}
