// How some tokens read: their kinds and texts, in order. That's what tells suggestions apart.

import ./score { Count, countless }
import ./steps { Token }

// Gives each token a number, its word, which it shares with just those that read the same.
pub type Vocabulary { words: Map<(Text, Text), Size> }

pub fn Vocabulary.new(tokens: [Token]) -> Vocabulary {
  var words = Map<(Text, Text), Size>()
  for at, token in tokens { words[(token.kind, token.text)] = at }
  Vocabulary { words }
}

pub fn Vocabulary.reading(self, tokens: [Token]) -> Reading {
  var reading = blank()
  for token in tokens {
    reading = reading.then(:short([@words[(token.kind, token.text)]]))
  }

  reading
}

// Flat lists are the quickest to compare, but a few rules can call for more words than would fit in
// memory. So a reading with more than this many only refers to its two halves.
const longest_flat = 1024

pub type Reading =
  | short(words: List<Size>)
  | long(size: Count, front: Frozen<Reading>, back: Frozen<Reading>)

pub fn blank() -> Reading { :short([]) }

fn Reading.word_count(self) -> Count {
  match self {
    :short(words) => words.size
    :long(size, _, _) => size
  }
}

pub fn Reading.then(self, next: Reading) -> Reading {
  size = @word_count() + next.word_count()
  if self is :short(front) and next is :short(back) and size <= longest_flat {
    return :short(front + back)
  }

  :long(min(size, countless), Frozen.of(self), Frozen.of(next))
}

// They're only spelled out if they're equally long.
pub fn Reading.is_same_as(self, other: Reading) -> Bool {
  @word_count() == other.word_count() and @flattened() == other.flattened()
}

fn Reading.flattened(self) -> List<Size> {
  var words = List<Size>(), pending: List<read Reading> = [self]
  while pending.pop() is some(next) {
    match next {
      :short(more) => words.extend(more)
      :long(_, front, back) => {
        pending.push(back.value)
        pending.push(front.value)
      }
    }
  }

  words
}

// A set of readings.
pub type Readings { short: Set<List<Size>>, long: List<Reading> }

pub fn Readings.new() -> Readings { Readings { short: Set(), long: [] } }

// Returns whether the reading is new.
pub fn Readings.add(edit self, reading: Reading) -> Bool {
  if reading is :short(words) { return @short.add(words) }
  if @long.any(other => other.is_same_as(reading)) { return false }
  @long.push(reading)
  true
}
