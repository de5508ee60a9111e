// A correction's edits by themselves, each with its place in the input.

import ./steps { Step, Token }

// `at` is an index into the original input. An insertion goes before the token there, or at the end
// if `at` is the input's size. To make the edits in place, go from the last one to the first.
pub type Edit =
  | insert(at: Size, added: Token)
  | delete(at: Size, removed: Token)
  | replace(at: Size, removed: Token, added: Token)

Edit is Shown {
  fn text(self) -> Text {
    match self {
      :insert(at, added) => "insert \"{added.text}\" at {at}"
      :delete(at, removed) => "delete \"{removed.text}\" at {at}"
      :replace(at, removed, added) => "replace \"{removed.text}\" with \"{added.text}\" at {at}"
    }
  }
}

pub fn edits_in(steps: [Step]) -> List<Edit> {
  var edits = List<Edit>(), at: Size = 0
  for step in steps {
    match step {
      :keep(_) => {}
      :insert(added) => edits.push(:insert(at, added))
      :delete(removed) => edits.push(:delete(at, removed))
      :replace(removed, added) => edits.push(:replace(at, removed, added))
    }

    if step is not :insert(_) { at += 1 }
  }

  edits
}
