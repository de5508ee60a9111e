// Counts the readings that a grammar has at all. A list that has every one of them is complete,
// which a search could only learn by trying all the dearer edits that come to the same thing.

import ./grammar { Grammar, Row }
import ./reading { Vocabulary }

// There are no more readings than this. It's none if the grammar is recursive, or they're too many
// to count.
pub fn most_readings(grammar: Grammar, vocabulary: Vocabulary) -> Int? {
  words = vocabulary.words_by_kind()
  var counts = List<Int?>.filled(grammar.rows.size, none)
  for row in grammar.order { counts[row] = count_for(grammar, words, counts, row) }
  counts[grammar.start_row]
}

fn count_for(grammar: Grammar, words: Map<Text, List<Size>>, counts: [Int?], row: Size) -> Int? {
  match grammar.rows[row] {
    :nothing => 1
    :token(kind) => (try words.get(kind)).size
    :pair(left, right) => (try counts[left]).checked_mul(try counts[right])
    :name(_, rules) => {
      var total = 0
      for rule in rules {
        total = try total.checked_add(try counts[grammar.body_rows[rule]])
      }

      total
    }
  }
}
