// A correction's edits by themselves, each with its place in the input.

import ./steps { Step, Token, edit_count, source, target }

// `at` is an index into the original input. An insertion goes before the token there, or at the end
// if `at` is the input's size. To make the edits in place, go from the last one to the first.
pub type Edit =
  | insert(at: Size, added: Token)
  | delete(at: Size, removed: Token)
  | replace(at: Size, removed: Token, added: Token)

Edit is Shown {
  fn text(self) -> Text {
    match self {
      :insert(at, added) => "insert \"{added.text}\" at {at}"
      :delete(at, removed) => "delete \"{removed.text}\" at {at}"
      :replace(at, removed, added) => "replace \"{removed.text}\" with \"{added.text}\" at {at}"
    }
  }
}

pub fn edits_in(steps: [Step]) -> List<Edit> {
  claim applied(source(steps), result) == target(steps)
  claim result.map(change => change.step()) == steps.filter(step => step is not :keep(_))
  claim result.size == edit_count(steps)
  claim are_in_place(source(steps), result)

  var edits = List<Edit>(), at: Size = 0
  for done, step in steps {
    invariant edits.map(change => change.step())
      == steps[..done].filter(each => each is not :keep(_))
    invariant are_in_place(source(steps[..done]), edits)
    invariant at == source(steps[..done]).size
    invariant applied(source(steps[..done]), edits) == target(steps[..done])

    proof leaves_the_rest(source(steps[..done]), edits, step.after())

    match step {
      :keep(_) => {}
      :insert(added) => edits.push(:insert(at, added))
      :delete(removed) => edits.push(:delete(at, removed))
      :replace(removed, added) => edits.push(:replace(at, removed, added))
    }

    if step is not :insert(_) { at += 1 }
  }

  edits
}

// The package's claims are written in terms of these definitions.

// The tokens after some edits, which are made from the last to the first. It's none if an edit is
// out of range, or names a token that isn't at its place.
pub spec fn applied(tokens: [Token], edits: [Edit]) -> [Token]? {
  last = edits.last() else return tokens
  changed = match last {
    :insert(at, added) if at <= tokens.size => tokens[..at] + [added] + tokens[at..]
    :delete(at, removed) if tokens.get(at) == removed => tokens[..at] + tokens[at + 1..]
    :replace(at, removed, added) if tokens.get(at) == removed =>
      tokens[..at] + [added] + tokens[at + 1..]
    else => return none
  }

  applied(changed, edits[..edits.size - 1])
}

// Each edit points at the original token that it removes, or at a gap, and they go from left to
// right without touching any token twice.
pub spec fn are_in_place(tokens: [Token], edits: [Edit]) -> Bool {
  (every change in edits {
    change.end() <= tokens.size and tokens[change.start()..change.end()] == change.step().before()
  }) and every next in 1..edits.size { edits[next - 1].end() <= edits[next].start() }
}

spec fn Edit.start(self) -> Int {
  match self {
    :insert(at, _) | :delete(at, _) | :replace(at, _, _) => at
  }
}

spec fn Edit.end(self) -> Int {
  if self is :insert(_, _) { @start() } else { @start() + 1 }
}

pub spec fn Edit.step(self) -> Step {
  match self {
    :insert(_, added) => :insert(added)
    :delete(_, removed) => :delete(removed)
    :replace(_, removed, added) => :replace(removed, added)
  }
}

proof fn leaves_the_rest(tokens: [Token], edits: [Edit], rest: [Token]) {
  claim if applied(tokens, edits) is some(changed) {
    applied(tokens + rest, edits) == changed + rest
  }
}
