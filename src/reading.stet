// How some tokens read: their kinds and texts, in order. That's what tells suggestions apart.

import ./steps { Token, read_the_same }

// Gives each token a number, its word, which it shares with just those that read the same.
pub type Vocabulary { words: Map<(Text, Text), Size> }
  claim are_unique(@words)

pub fn Vocabulary.new(tokens: [Token]) -> Vocabulary {
  claim every token in tokens { result.knows(token) }

  var words = Map<(Text, Text), Size>()
  for at, token in tokens {
    invariant are_unique(words) and every _, word in words { word < at }

    words[(token.kind, token.text)] = at
  }

  Vocabulary { words }
}

pub fn Vocabulary.reading(self, tokens: [Token]) -> Reading {
  proved require every token in tokens { @knows(token) }
  claim result.words == @words_for(tokens)

  var reading = blank()
  for token in tokens {
    reading = reading.then(one_word(@words[(token.kind, token.text)]))
  }

  reading
}

pub fn Vocabulary.words_by_kind(self) -> Map<Text, List<Size>> {
  claim @is_indexed_by(result)

  var by_kind = Map<Text, List<Size>>()
  for key, word in @words {
    invariant every done, number in @words {
      _rest.has(done) or (by_kind.get(done.0) is some(words) and words.has(number))
    }

    by_kind.get_or_insert(key.0, []).push(word)
  }

  by_kind
}

// A polynomial hash of some words, and how many there are, as far as a u64 counts. It doesn't
// depend on how they were joined.
data Fingerprint { size: u64 = 0, hash: u64 = 0, scale: u64 = 1 }

const hash_base: u64 = 0x9e37_79b9_7f4a_7c15

fn word_fingerprint(word: Size) -> Fingerprint {
  Fingerprint { size: 1, hash: u64(word), scale: hash_base }
}

fn Fingerprint.then(self, next: Fingerprint) -> Fingerprint {
  Fingerprint {
    size: @size.saturating_add(next.size),
    hash: @hash *% next.scale +% next.hash,
    scale: @scale *% next.scale,
  }
}

pub type Reading { pub readonly words: ProofOnly<List<Int>>, fingerprint: Fingerprint, form: Form }
  claim @fingerprint == fingerprint_of(@words) and every word in @words { word >= 0 }
  claim match @form {
    :flat(words) => @words == words
    :joined(front, back) => @words == front.words + back.words
  }

type Form = flat(words: List<Size>) | joined(front: Frozen<Reading>, back: Frozen<Reading>)

// Flat lists are the quickest to compare, but a few rules can call for more words than would fit in
// memory. So a reading with more than this many only refers to its two halves.
const longest_flat = 256

pub fn blank() -> Reading {
  Reading { words: proof_only([]), fingerprint: Fingerprint {}, form: :flat([]) }
}

fn one_word(word: Size) -> Reading {
  Reading { words: proof_only([word]), fingerprint: word_fingerprint(word), form: :flat([word]) }
}

pub fn Reading.then(self, next: Reading) -> Reading {
  claim result.words == @words + next.words

  proof joins_fingerprints(@words, next.words)
  words: ProofOnly<List<Int>> = proof_only(@words + next.words)
  fingerprint = @fingerprint.then(next.fingerprint)
  if @form is :flat(front) and next.form is :flat(back) and fingerprint.size <= longest_flat {
    return Reading { words, fingerprint, form: :flat(copy front + back) }
  }

  Reading { words, fingerprint, form: :joined(Frozen.of(copy self), Frozen.of(next)) }
}

// They're only spelled out if their fingerprints match.
pub fn Reading.is_same_as(self, other: Reading) -> Bool {
  claim result == (@words == other.words)

  if @form is :flat(words) and other.form is :flat(other_words) { return words == other_words }
  @fingerprint == other.fingerprint and @flattened() == other.flattened()
}

fn Reading.flattened(self) -> List<Size> {
  claim terminates
  claim result == @words

  var words = List<Size>(), pending: List<read Reading> = [self]
  while pending.pop() is some(next) {
    invariant words + stacked_words(pending) == @words
    decreases pending.sum(each => part_count(each))

    match next.form {
      :flat(more) => words.extend(more)
      :joined(front, back) => {
        pending.push(back.value)
        pending.push(front.value)
      }
    }
  }

  words
}

// A set of readings.
pub type Readings {
  pub readonly added: ProofOnly<List<List<Int>>>,
  by_fingerprint: Map<Fingerprint, List<Reading>>,
}
  claim every words in @added {
    @by_fingerprint.get(fingerprint_of(words)) is some(alike)
      and any reading in alike { reading.words == words }
  }
  claim every _, alike in @by_fingerprint {
    every reading in alike { @added.has(reading.words) }
  }

pub fn Readings.new() -> Readings {
  claim result.added.is_empty()

  Readings { added: proof_only([]), by_fingerprint: Map() }
}

// Returns whether the reading is new.
pub fn Readings.add(edit self, reading: Reading) -> Bool {
  claim result == not (old @added).has(reading.words)
  claim @added == if result { old @added + [reading.words] } else { old @added }

  edit alike = @by_fingerprint.get_or_insert(reading.fingerprint, [])
  if alike.any(other => other.is_same_as(reading)) { return false }
  alike.push(reading)
  @added = proof_only(@added + [reading.words])
  true
}

// The claims above are written in terms of these definitions.

pub spec fn Vocabulary.knows(self, token: Token) -> Bool { @words.has((token.kind, token.text)) }

pub spec fn Vocabulary.knows_all(self, tokens: [Token]) -> Bool {
  every token in tokens { @knows(token) }
}

pub spec fn Vocabulary.is_indexed_by(self, by_kind: Map<Text, List<Size>>) -> Bool {
  every token: Token {
    if @knows(token) {
      by_kind.get(token.kind) is some(words) and any word in words { word == @word_for(token) }
    }
  }
}

// A token that isn't in the vocabulary gets a word that's in no reading.
spec fn Vocabulary.word_for(self, token: Token) -> Int {
  if @words.get((token.kind, token.text)) is some(word) { word } else { -1 }
}

pub spec fn Vocabulary.words_for(self, tokens: [Token]) -> [Int] {
  tokens.map(token => @word_for(token))
}

spec fn are_unique(words: Map<(Text, Text), Size>) -> Bool {
  every key, word in words {
    every other_key, other_word in words { key == other_key or word != other_word }
  }
}

pub proof fn words_tell_apart(vocabulary: Vocabulary, tokens: [Token], others: [Token]) {
  require vocabulary.knows_all(tokens)
  claim (vocabulary.words_for(tokens) == vocabulary.words_for(others))
    == read_the_same(tokens, others)
}

spec fn fingerprint_of(words: [Int]) -> Fingerprint {
  last = words.last() else return Fingerprint {}
  fingerprint_of(words[..words.size - 1]).then(word_fingerprint(Size.of(last) else 0))
}

proof fn joins_fingerprints(front: [Int], back: [Int]) {
  claim fingerprint_of(front + back) == fingerprint_of(front).then(fingerprint_of(back))

  if back.last() is some(last) {
    rest = back[..back.size - 1]
    joins_fingerprints(front, rest)
    regroups(fingerprint_of(front), fingerprint_of(rest), word_fingerprint(Size.of(last) else 0))
  }
}

proof fn regroups(a: Fingerprint, b: Fingerprint, c: Fingerprint) {
  claim a.then(b).then(c) == a.then(b.then(c))
}

// The words of some readings, from the last reading to the first.
spec fn stacked_words(stack: [read Reading]) -> [Int] {
  top = stack.last() else return []
  top.words + stacked_words(stack[..stack.size - 1])
}

spec fn part_count(reading: Reading) -> Int {
  claim result >= 1

  match reading.form {
    :flat(_) => 1
    :joined(front, back) => 1 + part_count(front.value) + part_count(back.value)
  }
}
