// How some tokens read: their kinds and texts, in order. That's what tells suggestions apart.

import ./score { Count, countless }
import ./steps { Token }

// Gives each token a number, its word, which it shares with just those that read the same.
pub type Vocabulary { words: Map<(Text, Text), Size> }

pub fn Vocabulary.new(tokens: [Token]) -> Vocabulary {
  var words = Map<(Text, Text), Size>()
  for at, token in tokens { words[(token.kind, token.text)] = at }
  Vocabulary { words }
}

pub fn Vocabulary.reading(self, tokens: [Token]) -> Reading {
  var reading = blank()
  for token in tokens {
    reading = reading.then(one_word(@words[(token.kind, token.text)]))
  }

  reading
}

// A polynomial hash of some words, and how many there are. It doesn't depend on how they were
// joined.
data Fingerprint { size: Count = 0, hash: u64 = 0, scale: u64 = 1 }

const hash_base: u64 = 0x9e37_79b9_7f4a_7c15

fn word_fingerprint(word: Size) -> Fingerprint {
  Fingerprint { size: 1, hash: u64(word), scale: hash_base }
}

fn Fingerprint.then(self, next: Fingerprint) -> Fingerprint {
  Fingerprint {
    size: min(@size + next.size, countless),
    hash: @hash *% next.scale +% next.hash,
    scale: @scale *% next.scale,
  }
}

pub type Reading { fingerprint: Fingerprint, form: Form }

type Form = flat(words: List<Size>) | joined(front: Frozen<Reading>, back: Frozen<Reading>)

// Flat lists are the quickest to compare, but a few rules can call for more words than would fit in
// memory. So a reading with more than this many only refers to its two halves.
const longest_flat = 256

pub fn blank() -> Reading { Reading { fingerprint: Fingerprint {}, form: :flat([]) } }

fn one_word(word: Size) -> Reading {
  Reading { fingerprint: word_fingerprint(word), form: :flat([word]) }
}

pub fn Reading.then(self, next: Reading) -> Reading {
  fingerprint = @fingerprint.then(next.fingerprint)
  if @form is :flat(front) and next.form is :flat(back) and fingerprint.size <= longest_flat {
    return Reading { fingerprint, form: :flat(front + back) }
  }

  Reading { fingerprint, form: :joined(Frozen.of(self), Frozen.of(next)) }
}

// They're only spelled out if their fingerprints match.
pub fn Reading.is_same_as(self, other: Reading) -> Bool {
  if @form is :flat(words) and other.form is :flat(other_words) { return words == other_words }
  @fingerprint == other.fingerprint and @flattened() == other.flattened()
}

fn Reading.flattened(self) -> List<Size> {
  var words = List<Size>(), pending: List<read Reading> = [self]
  while pending.pop() is some(next) {
    match next.form {
      :flat(more) => words.extend(more)
      :joined(front, back) => {
        pending.push(back.value)
        pending.push(front.value)
      }
    }
  }

  words
}

// A set of readings.
pub type Readings { by_fingerprint: Map<Fingerprint, List<Reading>> }

pub fn Readings.new() -> Readings { Readings { by_fingerprint: Map() } }

// Returns whether the reading is new.
pub fn Readings.add(edit self, reading: Reading) -> Bool {
  edit alike = @by_fingerprint.get_or_insert(reading.fingerprint, [])
  if alike.any(other => other.is_same_as(reading)) { return false }
  alike.push(reading)
  true
}
