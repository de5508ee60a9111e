// A short list takes little longer than the best correction, whatever the tokens' texts and however
// generous the limit. This draws requests in which one suggestion has a vast number of derivations:
// by where its edits fall, by how it's parsed, or by dearer edits that come to the same thing.
// Its arguments are the seeds to try, if there are any.

import nearest { Costs, Token }
import random { Rng }
import /src/samples { brackets, formulas, passage }
import ./timing { Request }

// A grammar, and the kinds of an input's tokens.
data Shape { rules: Text, kinds: List<Text> }

fn one_of(edit rng: Rng, choices: [Text]) -> Text { choices[rng.below(choices.size)] }

// Nearly every token is a stray.
fn prose(edit rng: Rng) -> Shape {
  rules = one_of(edit rng, [
    formulas,
    "E = E + E; E = E * E; E = - E; E = ( E ); E = n",
    "V = n; V = ( ); V = ( L ); L = V; L = L + V",
    brackets,
  ])

  variety = 1 + 25 * rng.below(2)
  var kinds = List.filled_by(350, _ => "stray{rng.below(variety)}")
  for _ in 0..rng.below(4) {
    kinds[rng.below(kinds.size)] = one_of(edit rng, ["n", "+", "(", ")"])
  }

  Shape { rules, kinds }
}

// It has one slip, and the grammar doesn't say how operators group.
fn long_sum(edit rng: Rng) -> Shape {
  (rules, operators): (Text, List<Text>) = match rng.below(5) {
    0 => ("E = E + E; E = n", ["+"])
    1 => ("E = E + E; E = E * E; E = - E; E = E !; E = ( E ); E = n", ["+", "*"])
    2 => ("E = E + E; E = T; T = T * T; T = n", ["+", "+", "+", "*"])
    3 => ("E = Sum; E = Product; E = n; Sum = E + E; Product = E * E", ["+", "*"])
    else => ("S = S S; S = n; S = +", ["+"])
  }

  kinds = List.filled_by(401, at => if at % 2 == 0 { "n" } else { one_of(edit rng, operators) })
  Shape { rules, kinds: with_a_slip(edit rng, kinds) }
}

// It has a few slips, and the grammar has few sentences.
fn set_passage(edit rng: Rng) -> Shape {
  var kinds = passage(100)
  (text, choice) = (kinds.join(" "), "X = w1; X = other")
  chain = List.filled_by(kinds.size, at => "A{at} = {kinds[at]} A{at + 1}").join(";")
  rules = one_of(edit rng, [
    "S = {text}",
    "S = A B; A = {kinds[..50].join(" ")}; B = {kinds[50..].join(" ")}",
    "{chain}; A{kinds.size} =",
    "S = X {kinds[1..].join(" ")}; {choice}",
    "S = X P; P = {kinds[1..].join(" ")}; {choice}",
    "S = {text}; S = {kinds.reversed().join(" ")}",
  ])

  for _ in 0..=rng.below(3) { kinds = with_a_slip(edit rng, kinds) }
  Shape { rules, kinds }
}

fn with_a_slip(edit rng: Rng, take kinds: List<Text>) -> List<Text> {
  at = rng.below(kinds.size)
  if rng.below(2) == 0 { kinds[at] = "?" } else { kinds.insert(at, "?") }
  kinds
}

// Tokens are spelled like their kinds, or share a few texts, or each has its own.
fn request_for(edit rng: Rng, shape: Shape) -> Request {
  texts = rng.below(3)
  input = List.filled_by(shape.kinds.size, at => Token {
    kind: shape.kinds[at],
    text: match texts {
      0 => shape.kinds[at]
      1 => "{rng.below(10)}"
      else => "{at}"
    },
  })

  Request {
    rules: shape.rules,
    input,
    count: 1 + rng.below(12),
    max_cost: if rng.below(2) == 0 { 5000 } else { Int.max_value() },
    margin: if rng.below(4) == 0 { rng.below(3) } else { none },
    costs: if rng.below(2) == 0 {
      Costs {}
    } else {
      Costs { insert: 1 + rng.below(3), delete: 1 + rng.below(3), replace: 1 + rng.below(4) }
    },
  }
}

fn is_quick(seed: u64) -> Bool {
  var rng = random.new(seed)
  shape = match seed % 3 {
    0 => prose(edit rng)
    1 => long_sum(edit rng)
    else => set_passage(edit rng)
  }

  request = request_for(edit rng, shape)
  found = request.quick_list("seed {seed}") else return false
  if found.repairs.size != request.count and not found.is_complete { panic("it stopped short") }
  true
}

fn main() -> u8 {
  given = Env.args().map(arg => arg.to_u64() else panic("each argument is a seed"))
  seeds = if given.is_empty() { List.filled_by(24, at => u64(at)) } else { given }
  if seeds.map(is_quick).has(false) { 1 } else { 0 }
}
