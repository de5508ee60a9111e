// Asks for the suggestions that tie with the best one in cost, where there are vast numbers of
// parses, edits or ties, and counts them. Each request takes a second or less, and would take far
// more than its ten if the search went through them.

import nearest { Costs }
import tasks { Limits }
import /src/samples { formulas, grammar_of, nesting_rules, tokens_of }
import ./timing { within_limits }

const free = Costs { insert: 0, delete: 0, replace: 0 }
const everything = 1_000_000_000

// The margin is 0.
fn is_quick(shape: Str, rules: Str, text: Str, costs: Costs, count: Size, expected: Size) -> Bool {
  input = tokens_of(text)
  listed = within_limits(shape, Limits { cpu: :total(10s) }, () => {
    nearest.suggest(grammar_of(rules), input, everything, count, costs, margin: 0).repairs.size
  }) else return false

  if listed != expected {
    Log.line("{shape}: {listed} suggestions, and not {expected}")
  }

  listed == expected
}

fn main() -> u8 {
  two_deep_sentences = "{nesting_rules(30_000, "a")}; A30000 = b"
  passed = [
    is_quick("one slip", formulas, "{"( n + n ) * ".repeat(50)} ?", Costs {}, everything, 1),
    is_quick("many ties", formulas, "{"n ? ".repeat(25)} n", Costs {}, 1000, 1000),
    is_quick("free edits", formulas, "{"( n + n ) * ".repeat(8)} ( n", free, 1000, 1000),
    is_quick("many parses", "S = S S; S = a", "{"a ".repeat(400)} b", Costs {}, everything, 2),
    is_quick("many edits", "S = S S; S = S; S = a; S =", "{"a ".repeat(70)} b", free, 40, 40),
    is_quick("all wrong", "S = S S; S = S; S = a; S = b; S =", "? ".repeat(50), free, 100, 100),
    is_quick("long corrections", two_deep_sentences, "", Costs {}, everything, 2),
  ]

  if passed.has(false) { 1 } else { 0 }
}
