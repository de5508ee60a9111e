// Parse trees.

import ./steps { Token }

// A node is one use of a rule, given by its index in the grammar's rules. It has a child for each
// symbol of that rule's body.
pub type Tree = leaf(token: Token) | node(name: Text, rule: Size, children: List<Tree>)

// Prints as in `sum[sum[1] + 2]`.
Tree is Shown {
  fn text(self) -> Text {
    // A tree can be deeper than the call stack, so this keeps its own.
    var out = "", pending: List<Pending> = [:tree(self)]
    while pending.pop() is some(next) {
      match next {
        :mark(mark) => out.add(mark)
        :tree(:leaf(token)) => out.add(token.text)
        :tree(:node(name, _, children)) => {
          out.add("{name}[")
          pending.push(:mark("]"))
          for at, child in reverse children {
            pending.push(:tree(child))
            if at > 0 { pending.push(:mark(" ")) }
          }
        }
      }
    }

    out
  }
}

type Pending = tree(read Tree) | mark(Str)
