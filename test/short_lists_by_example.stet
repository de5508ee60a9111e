// Asks for short lists where each suggestion can be reached in a vast number of ways, and checks
// their time, their memory and what they say.

import nearest { Token }
import /src/samples { formulas, passage, text_of }
import ./timing { Request }

// Each group has suggestions that may come in any order, and a last group of "..." means that the
// list isn't complete. A suggestion with just one edit shows it.
fn lists(title: Str, request: Request, groups: [List<Text>]) -> Bool {
  found = request.quick_list(title) else return false
  var lines = found.repairs.map(each => {
    edits = if each.edits is [only] { "{only}" } else { "{each.edits.size} edits" }
    "cost {each.cost} by {edits}: {text_of(each.tokens)}"
  })

  if not found.is_complete { lines.push("...") }
  for group in groups {
    rest = lines.split_off(min(group.size, lines.size))
    listed = replace(edit lines, rest)
    if listed.sorted() != group.sorted() { panic("{title}: it lists {listed}, and not {group}") }
  }

  if not lines.is_empty() { panic("{title}: it also lists {lines}") }
  true
}

// Suggestions that tie, and take this many edits that each cost 1.
fn at(cost: Size, readings: [Text]) -> List<Text> {
  readings.map(reading => "cost {cost} by {cost} edits: {reading}")
}

fn by_edit(change: Str, reading: Str) -> List<Text> { ["cost 1 by {change}: {reading}"] }

fn lists_for_prose() -> Bool {
  input = passage(500).map(text => Token { kind: "word", text })
  lists("prose", Request { rules: formulas, input, count: 10 }, [
    at(500, ["n"]),
    at(500, ["n * n", "n / n"]),
    at(500, ["( n )", "n + n", "n - n"]),
    at(500, ["n * n * n", "n * n / n", "n / n * n", "n / n / n"]),
    ["..."],
  ])
}

fn lists_for_a_long_sum() -> Bool {
  numbers = List.filled_by(500, at => "{at + 1}")
  input = numbers.flat_map(text => [Token { kind: "n", text }, Token("+")])
  (sum, one) =
    (numbers.join(" + "), Request { rules: "E = E + E; E = n", input, count: 1, max_cost: 1 })
  (shorter, longer) =
    (by_edit(`delete "+" at 999`, sum), by_edit(`insert "n" at 1000`, "{sum} + n"))
  lists("one for a sum", one, [shorter, ["..."]])
    and lists("all for a sum", Request { ..one, count: 9 }, [shorter, longer])
}

fn lists_for_many_parses() -> Bool {
  texts = List.filled_by(400, at => "a{at + 1}")
  input = texts.map(text => Token { kind: "a", text }) + [Token("b")]
  lists("many parses", Request { rules: "S = S S; S = a", input, count: 9, margin: 0 }, [
    by_edit(`delete "b" at 400`, texts.join(" ")),
    by_edit(`replace "b" with "a" at 400`, "{texts.join(" ")} a"),
  ])
}

fn mistyped(words: [Text], typo: Str) -> List<Token> {
  words.map(word => Token(if word == typo { "?" } else { word }))
}

fn lists_for_a_passage(size: Size) -> Bool {
  (words, text) = (passage(size), passage(size).join(" "))
  request = Request { rules: "S = {text}", input: mistyped(words, "w{size / 2}"), count: 1 }
  change = "replace \"?\" with \"w{size / 2}\" at {size / 2 - 1}"
  lists("a passage of {size}", request, [by_edit(change, text)])
}

fn lists_for_two_endings() -> Bool {
  (input, text) = (mistyped(passage(99), "w50") + [Token("yes")], passage(99).join(" "))
  lists("two endings", Request { rules: "S = {text} X; X = yes; X = no", input, count: 9 }, [
    by_edit(`replace "?" with "w50" at 49`, "{text} yes"),
    at(2, ["{text} no"]),
  ])
}

fn main() -> u8 {
  passed = [
    lists_for_prose(),
    lists_for_a_long_sum(),
    lists_for_many_parses(),
    lists_for_a_passage(150),
    lists_for_a_passage(200),
    lists_for_two_endings(),
  ]

  if passed.has(false) { 1 } else { 0 }
}
