// Parse trees.

import ./grammar { Rule, Symbol }
import ./steps { Token }

// A node is one use of a rule, given by its index in the grammar's rules. It has a child for each
// symbol of that rule's body.
pub type Tree = leaf(token: Token) | node(name: Text, rule: Size, children: List<Tree>)

// Prints as in `sum[sum[1] + 2]`.
Tree is Shown {
  fn text(self) -> Text {
    // A tree can be deeper than the call stack, so this keeps its own.
    var out = "", pending: List<Pending> = [:tree(self)]
    while pending.pop() is some(next) {
      match next {
        :mark(mark) => out.add(mark)
        :tree(:leaf(token)) => out.add(token.text)
        :tree(:node(name, _, children)) => {
          out.add("{name}[")
          pending.push(:mark("]"))
          for at, child in reverse children {
            pending.push(:tree(child))
            if at > 0 { pending.push(:mark(" ")) }
          }
        }
      }
    }

    out
  }
}

type Pending = tree(read Tree) | mark(Str)

// The package's claims are written in terms of these definitions.

pub spec fn leaves(tree: Tree) -> [Token] {
  match tree {
    :leaf(token) => [token]
    :node(_, _, children) => children.flat_map(child => leaves(child))
  }
}

// Whether a tree derives its leaves from a symbol, by these rules.
pub spec fn is_parse(rules: [Rule], symbol: Symbol, tree: Tree) -> Bool {
  match tree {
    :leaf(token) => symbol == :token(token.kind)
    :node(name, rule, children) => symbol == :name(name)
      and rule < rules.size
      and rules[rule].name == name
      and children.size == rules[rule].body.size
      and every at, child in children { is_parse(rules, rules[rule].body[at], child) }
  }
}

// The same two, for a tree for each symbol of a phrase.

pub spec fn all_leaves(trees: [Tree]) -> [Token] { trees.flat_map(tree => leaves(tree)) }

pub spec fn are_parses(rules: [Rule], phrase: [Symbol], trees: [Tree]) -> Bool {
  trees.size == phrase.size and every at, tree in trees { is_parse(rules, phrase[at], tree) }
}
