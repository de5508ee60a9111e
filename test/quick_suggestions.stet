// Asks for suggestions where there are vast numbers of parses, edits or ties. Each request takes a
// second or less, and would take far longer if the search went through them.

import nearest { Costs, Token }
import tasks
import ./requests { formulas, grammar_of }

const free = Costs { insert: 0, delete: 0, replace: 0 }
const everything = 1_000_000_000

// There are two sentences, which only differ inside this many brackets.
fn nesting(depth: Size) -> Text {
  rules = List.filled_by(depth, n => "A{n} = ( A{n + 1} )")
  "{rules.join(";")}; A{depth} = a; A{depth} = b"
}

// The margin is 0.
fn is_quick(shape: Str, rules: Str, text: Str, costs: Costs, count: Size, expected: Size) -> Bool {
  input = text.words().map(word => Token(word))
  listed = tasks.isolated(limits: tasks.Limits { cpu: :total(10s) }, () => {
    nearest.suggest(grammar_of(rules), input, everything, count, costs, margin: 0).repairs.size
  }) catch e {
    Log.line("{shape}: {e}")
    return false
  }

  if listed != expected {
    Log.line("{shape}: {listed} suggestions, and not {expected}")
  }

  listed == expected
}

fn main() -> u8 {
  passed = [
    is_quick("one slip", formulas, "{"( n + n ) * ".repeat(50)} ?", Costs {}, everything, 1),
    is_quick("many ties", formulas, "{"n ? ".repeat(25)} n", Costs {}, 1000, 1000),
    is_quick("free edits", formulas, "{"( n + n ) * ".repeat(8)} ( n", free, 1000, 1000),
    is_quick("many parses", "S = S S; S = a", "{"a ".repeat(400)} b", Costs {}, everything, 2),
    is_quick("many edits", "S = S S; S = S; S = a; S =", "{"a ".repeat(70)} b", free, 40, 40),
    is_quick("all wrong", "S = S S; S = S; S = a; S = b; S =", "? ".repeat(50), free, 100, 100),
    is_quick("long corrections", nesting(30_000), "", Costs {}, everything, 2),
  ]

  if passed.has(false) { 1 } else { 0 }
}
