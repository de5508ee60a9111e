// Counts the readings that a grammar has at all. A list that has every one of them is complete,
// which a search could only learn by trying all the dearer edits that come to the same thing.

import ./cheapest_proofs
import ./grammar { Grammar }
import ./reading { Vocabulary }
import ./tree { Tree, all_leaves, are_parses, is_parse, leaves }

// Every reading of a row. One that has several parses is counted for each.
pub type Census { pub readonly count: Int, pub readonly readings: ProofOnly<List<List<Int>>> }
  claim @count == @readings.size

// It's none if the grammar is recursive, or its readings are too many to count.
pub fn of_start(grammar: Grammar, vocabulary: Vocabulary) -> Census? {
  claim if result is some(census) { has_sentences(grammar, vocabulary, census) }

  words = vocabulary.words_by_kind()
  var known = List<Census?>.filled(grammar.rows.size, none)
  for row in grammar.order {
    known[row] = of_row(grammar, proof_only(vocabulary), words, known, row)
  }

  proof {
    if known[grammar.start_row] is some(census) { start_has_sentences(grammar, vocabulary, census) }
  }

  known[grammar.start_row]
}

fn of_row(
  grammar: Grammar,
  vocabulary: ProofOnly<Vocabulary>,
  words: Map<Text, List<Size>>,
  known: [Census?],
  row: Size,
) -> Census? {
  proved require vocabulary.is_indexed_by(words) and are_complete(grammar, vocabulary, known)
  proved require row < grammar.rows.size
  claim if result is some(census) { has_all(grammar, vocabulary, row, census.readings) }

  match grammar.rows[row] {
    :nothing => Census { count: 1, readings: proof_only([[]]) }
    :token(kind) => {
      choices = try words.get(kind)
      proof token_has_all(grammar, vocabulary, words, row, kind)
      Census { count: choices.size, readings: proof_only(alone(choices)) }
    }
    :pair(left, right) => {
      (fronts, backs) = (try known[left], try known[right])
      proof pair_has_all(grammar, vocabulary, row, left, right, fronts.readings, backs.readings)
      Census {
        count: try fronts.count.checked_mul(backs.count),
        readings: proof_only(joined(fronts.readings, backs.readings)),
      }
    }
    :name(_, rules) => {
      var all = Census { count: 0, readings: proof_only([]) }
      for at, rule in rules {
        invariant every done in rules[..at] {
          has_all(grammar, vocabulary, grammar.body_rows[done], all.readings)
        }

        body = try known[grammar.body_rows[rule]]
        proof more_has_all(grammar, vocabulary, all.readings, body.readings)
        all = Census {
          count: try all.count.checked_add(body.count),
          readings: proof_only(all.readings + body.readings),
        }
      }

      proof name_has_all(grammar, vocabulary, row, rules, all.readings)
      all
    }
  }
}

// The claims above are written in terms of these definitions.

pub spec fn has_sentences(grammar: Grammar, vocabulary: Vocabulary, census: Census) -> Bool {
  every parse: Tree {
    if is_parse(grammar.rules, :name(grammar.start), parse)
        and vocabulary.knows_all(leaves(parse)) {
      census.readings.has(vocabulary.words_for(leaves(parse)))
    }
  }
}

// A tree for each symbol of a row's phrase.
spec data Phrase { trees: List<Tree> }

spec fn is_phrase_of(grammar: Grammar, vocabulary: Vocabulary, row: Size, phrase: Phrase) -> Bool {
  row < grammar.rows.size
    and are_parses(grammar.rules, grammar.phrases[row], phrase.trees)
    and vocabulary.knows_all(all_leaves(phrase.trees))
}

spec fn Phrase.words(self, vocabulary: Vocabulary) -> [Int] {
  vocabulary.words_for(all_leaves(@trees))
}

spec fn has_all(
  grammar: Grammar,
  vocabulary: Vocabulary,
  row: Size,
  readings: [List<Int>],
) -> Bool {
  every phrase: Phrase {
    if is_phrase_of(grammar, vocabulary, row, phrase) { readings.has(phrase.words(vocabulary)) }
  }
}

spec fn are_complete(grammar: Grammar, vocabulary: Vocabulary, known: [Census?]) -> Bool {
  known.size == grammar.rows.size and every row in 0..grammar.rows.size {
    if known[row] is some(census) { has_all(grammar, vocabulary, row, census.readings) }
  }
}

spec fn alone(words: [Size]) -> [List<Int>] { words.map(word => [Int(word)]) }

spec fn joined(fronts: [List<Int>], backs: [List<Int>]) -> [List<Int>] {
  claim result.size == fronts.size * backs.size
  claim every front in fronts {
    every back in backs { result.has(front + back) }
  }

  last = fronts.last() else return []
  joined(fronts[..fronts.size - 1], backs) + backs.map(back => last + back)
}

proof fn token_has_all(
  grammar: Grammar,
  vocabulary: Vocabulary,
  words: Map<Text, List<Size>>,
  row: Size,
  kind: Text,
) {
  require vocabulary.is_indexed_by(words), grammar.rows.get(row) == :token(kind), words.has(kind)
  claim has_all(grammar, vocabulary, row, alone(words[kind]))
}

proof fn pair_has_all(
  grammar: Grammar,
  vocabulary: Vocabulary,
  row: Size,
  left: Size,
  right: Size,
  fronts: [List<Int>],
  backs: [List<Int>],
) {
  require grammar.rows.get(row) == :pair(left, right)
  require has_all(grammar, vocabulary, left, fronts), has_all(grammar, vocabulary, right, backs)
  claim has_all(grammar, vocabulary, row, joined(fronts, backs))

  prove every phrase: Phrase {
    if is_phrase_of(grammar, vocabulary, row, phrase) {
      joined(fronts, backs).has(phrase.words(vocabulary))
    }
  } by {
    count = grammar.phrases[left].size
    (front, back) =
      (Phrase { trees: phrase.trees[..count] }, Phrase { trees: phrase.trees[count..] })
    cheapest_proofs.splits_trees(
      grammar.rules,
      grammar.phrases[left],
      grammar.phrases[right],
      phrase.trees,
    )
    prove phrase.words(vocabulary) == front.words(vocabulary) + back.words(vocabulary)
  }
}

proof fn more_has_all(
  grammar: Grammar,
  vocabulary: Vocabulary,
  readings: [List<Int>],
  more: [List<Int>],
) {
  claim every row: Size {
    if has_all(grammar, vocabulary, row, readings) or has_all(grammar, vocabulary, row, more) {
      has_all(grammar, vocabulary, row, readings + more)
    }
  }
}

proof fn name_has_all(
  grammar: Grammar,
  vocabulary: Vocabulary,
  row: Size,
  rules: [Size],
  readings: [List<Int>],
) {
  require grammar.rows.get(row) is some(:name(_, own)) and own == rules
  require every rule in rules {
    has_all(grammar, vocabulary, grammar.body_rows[rule], readings)
  }

  claim has_all(grammar, vocabulary, row, readings)

  prove every phrase: Phrase {
    if is_phrase_of(grammar, vocabulary, row, phrase) { readings.has(phrase.words(vocabulary)) }
  } by {
    if phrase.trees[0] is :node(_, rule, children) {
      prove rules.has(rule) and all_leaves(phrase.trees) == all_leaves(children)
    }
  }
}

proof fn start_has_sentences(grammar: Grammar, vocabulary: Vocabulary, census: Census) {
  require has_all(grammar, vocabulary, grammar.start_row, census.readings)
  claim has_sentences(grammar, vocabulary, census)

  prove every parse: Tree {
    if is_parse(grammar.rules, :name(grammar.start), parse)
        and vocabulary.knows_all(leaves(parse)) {
      census.readings.has(vocabulary.words_for(leaves(parse)))
    }
  } by {
    prove is_phrase_of(grammar, vocabulary, grammar.start_row, Phrase { trees: [parse] })
  }
}
