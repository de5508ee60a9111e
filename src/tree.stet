// Parse trees.

import ./grammar { Rule, Symbol }
import ./steps { Token }

// A node is one use of a rule, given by its index in the grammar's rules. It has a child for each
// symbol of that rule's body.
pub type Tree = leaf(token: Token) | node(name: Text, rule: Size, children: List<Tree>)

// Prints as in `sum[sum[1] + 2]`.
Tree is Shown {
  fn text(self) -> Text {
    // A tree can be deeper than the call stack, so this keeps its own.
    var out = "", pending: List<Pending> = [:tree(self)]
    while pending.pop() is some(next) {
      match next {
        :mark(mark) => out.add(mark)
        :tree(:leaf(token)) => out.add(token.text)
        :tree(:node(name, _, children)) => {
          out.add("{name}[")
          pending.push(:mark("]"))
          for at, child in reverse children {
            pending.push(:tree(child))
            if at > 0 { pending.push(:mark(" ")) }
          }
        }
      }
    }

    out
  }
}

type Pending = tree(read Tree) | mark(Str)

// The package's claims are written in terms of these definitions.

pub spec fn leaves(tree: Tree) -> [Token] {
  match tree {
    :leaf(token) => [token]
    :node(_, _, children) => children.flat_map(child => leaves(child))
  }
}

// Whether a tree derives its leaves from a symbol, by these rules.
pub spec fn is_parse(rules: [Rule], symbol: Symbol, tree: Tree) -> Bool {
  match tree {
    :leaf(token) => symbol == :token(token.kind)
    :node(name, rule, children) => symbol == :name(name)
      and rule < rules.size
      and rules[rule].name == name
      and children.size == rules[rule].body.size
      and every at, child in children { is_parse(rules, rules[rule].body[at], child) }
  }
}

// Leaves count as nodes.
pub spec fn node_count(tree: Tree) -> Int {
  claim result >= 1

  match tree {
    :leaf(_) => 1
    :node(_, _, children) => 1 + children.sum(child => node_count(child))
  }
}

// The same three, for a tree for each symbol of a phrase.

pub spec fn all_leaves(trees: [Tree]) -> [Token] { trees.flat_map(tree => leaves(tree)) }

pub spec fn are_parses(rules: [Rule], phrase: [Symbol], trees: [Tree]) -> Bool {
  trees.size == phrase.size and every at, tree in trees { is_parse(rules, phrase[at], tree) }
}

pub spec fn all_nodes(trees: [Tree]) -> Int {
  claim result >= 0

  trees.sum(tree => node_count(tree))
}

pub proof fn leaves_are_nodes(trees: [Tree]) {
  decreases all_nodes(trees)
  claim all_leaves(trees).size <= all_nodes(trees)

  if trees.last() is some(last) {
    leaves_are_nodes(trees[..trees.size - 1])
    if last is :node(_, _, children) { leaves_are_nodes(children) }
  }
}
