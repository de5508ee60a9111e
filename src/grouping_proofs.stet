// The proof that any parse can be regrouped as a tidy chart would have it, with the same leaves and
// as many nodes.

import ./grammar { Grammar, Symbol, is_left_recursive, is_right_recursive }
import ./steps { Token }
import ./tree { Tree, all_leaves, all_nodes, are_parses, is_parse, leaves, node_count }

spec fn leans_left(grammar: Grammar, tree: Tree) -> Bool {
  tree is :node(_, rule, _) and is_left_recursive(grammar.rules, rule)
}

pub spec fn ends_left_recursive(grammar: Grammar, trees: [Tree]) -> Bool {
  trees.last() is some(last) and leans_left(grammar, last)
}

spec fn leans_right(grammar: Grammar, tree: Tree) -> Bool {
  tree is :node(_, rule, _) and is_right_recursive(grammar.start, grammar.rules, rule)
}

spec fn children_of(tree: Tree) -> [Tree] {
  if tree is :node(_, _, children) { children } else { [] }
}

spec fn symbol_of(tree: Tree) -> Symbol {
  match tree {
    :leaf(token) => :token(token.kind)
    :node(name, _, _) => :name(name)
  }
}

pub spec fn groups_left(grammar: Grammar, tree: Tree) -> Bool {
  if tree is :node(_, _, children) {
    not (leans_right(grammar, tree) and ends_left_recursive(grammar, children))
      and every child in children { groups_left(grammar, child) }
  }
}

spec fn with_child(tree: Tree, at: Int, child: Tree) -> Tree {
  if tree is :node(name, rule, children) and 0 <= at < children.size {
    :node(name, rule, children.with_item_at(at, child))
  } else {
    tree
  }
}

// An operator with a name of its own can only be regrouped along with its parent.
spec fn needs_parent(grammar: Grammar, tree: Tree) -> Bool {
  leans_right(grammar, tree)
    and children_of(tree).last() is some(last)
    and symbol_of(last) != symbol_of(tree)
}

// The first operand of a tree that leans left.
spec fn first_of(tree: Tree) -> Tree {
  match children_of(tree) {
    [only] => children_of(only).first() else tree
    [first, ..] => first
    [] => tree
  }
}

spec fn with_first(tree: Tree, first: Tree) -> Tree {
  with_child(tree, 0, if children_of(tree) is [only] { with_child(only, 0, first) } else { first })
}

// The node whose last child is the tree's last operand.
spec fn operator_of(grammar: Grammar, tree: Tree) -> Tree {
  if children_of(tree) is [only] and needs_parent(grammar, only) { only } else { tree }
}

spec fn last_of(grammar: Grammar, tree: Tree) -> Tree {
  children_of(operator_of(grammar, tree)).last() else tree
}

spec fn with_last(grammar: Grammar, tree: Tree, last: Tree) -> Tree {
  if children_of(tree) is [only] and needs_parent(grammar, only) {
    with_child(tree, 0, with_child(only, children_of(only).size - 1, last))
  } else {
    with_child(tree, children_of(tree).size - 1, last)
  }
}

// It ends with a smaller tree of the same name.
spec fn is_open(grammar: Grammar, tree: Tree) -> Bool {
  leans_right(grammar, operator_of(grammar, tree))
    and symbol_of(last_of(grammar, tree)) == symbol_of(tree)
}

pub spec fn regrouped(grammar: Grammar, tree: Tree) -> Tree {
  :node(name, rule, children) = tree else return tree
  parent = Tree.node(name, rule, children.map(child => regrouped(grammar, child)))
  if is_open(grammar, parent) { rotated(grammar, parent, last_of(grammar, parent)) } else { parent }
}

// The tree, with `last` for its last operand. If that would group to the right, as in
// `a + (b + c)`, the tree moves down to take `b`.
spec fn rotated(grammar: Grammar, tree: Tree, last: Tree) -> Tree {
  decreases node_count(last)

  if leans_left(grammar, last) and node_count(first_of(last)) < node_count(last) {
    with_first(last, rotated(grammar, tree, first_of(last)))
  } else {
    with_last(grammar, tree, last)
  }
}

spec fn is_tree(grammar: Grammar, tree: Tree) -> Bool {
  is_parse(grammar.rules, symbol_of(tree), tree)
}

spec fn are_alike(grammar: Grammar, tree: Tree, other: Tree) -> Bool {
  is_parse(grammar.rules, symbol_of(other), tree)
    and leaves(tree) == leaves(other)
    and node_count(tree) == node_count(other)
}

spec fn have_grouped(grammar: Grammar, tree: Tree) -> Bool {
  every child in children_of(tree) { groups_left(grammar, child) }
}

spec fn is_ready(grammar: Grammar, tree: Tree) -> Bool {
  groups_left(grammar, tree) or (needs_parent(grammar, tree) and have_grouped(grammar, tree))
}

pub proof fn regroups_whole(grammar: Grammar, tree: Tree) {
  spec tidy = regrouped(grammar, tree)

  require is_parse(grammar.rules, :name(grammar.start), tree)

  claim is_parse(grammar.rules, :name(grammar.start), tidy) and groups_left(grammar, tidy)
  claim leaves(tidy) == leaves(tree) and node_count(tidy) == node_count(tree)

  regrouping_does_no_harm(grammar, tree)
  if needs_parent(grammar, tidy) { has_one_parent(grammar, tidy) }
}

proof fn regrouping_does_no_harm(grammar: Grammar, tree: Tree) {
  require is_tree(grammar, tree)
  claim are_alike(grammar, regrouped(grammar, tree), tree)
    and is_ready(grammar, regrouped(grammar, tree))

  if tree is :node(name, rule, children) {
    tidied = children.map(child => regrouped(grammar, child))
    parent = Tree.node(name, rule, tidied)
    prove every at, child in children {
      are_alike(grammar, tidied[at], child)
        and is_ready(grammar, tidied[at])
        and is_parse(grammar.rules, grammar.rules[rule].body[at], tidied[at])
    } by {
      regrouping_does_no_harm(grammar, child)
    }

    add_up_alike(children, tidied)
    is_open_or_ready(grammar, parent)
    if is_open(grammar, parent) {
      last = last_of(grammar, parent)
      replaces_last(grammar, parent, last)
      rotating_does_no_harm(grammar, parent, last)
    }
  }
}

proof fn has_one_parent(grammar: Grammar, tree: Tree) {
  require is_tree(grammar, tree), needs_parent(grammar, tree)
  claim symbol_of(tree) != :name(grammar.start) and every rule in grammar.rules {
    if rule.body.has(symbol_of(tree)) {
      rule.body.size == 1
        and symbol_of(children_of(tree)[children_of(tree).size - 1]) == :name(rule.name)
    }
  }
}

proof fn is_open_or_ready(grammar: Grammar, tree: Tree) {
  require is_tree(grammar, tree), every child in children_of(tree) { is_ready(grammar, child) }
  claim if is_open(grammar, tree) {
    have_grouped(grammar, operator_of(grammar, tree))
  } else {
    is_ready(grammar, tree)
  }

  if tree is :node(_, rule, children) {
    prove every at, child in children {
      if needs_parent(grammar, child) { children.size == 1 and is_open(grammar, tree) }
    }
  }
}

// The tokens before a tree's last operand.
spec fn front_of(grammar: Grammar, tree: Tree) -> [Token] {
  children = children_of(operator_of(grammar, tree))
  all_leaves(children[..max(children.size - 1, 0)])
}

// It's the tree, regrouped or not, with another last operand.
spec fn ends_with(grammar: Grammar, whole: Tree, tree: Tree, last: Tree) -> Bool {
  is_parse(grammar.rules, symbol_of(tree), whole)
    and leaves(whole) == front_of(grammar, tree) + leaves(last)
    and node_count(whole)
      == node_count(tree) - node_count(last_of(grammar, tree)) + node_count(last)
}

proof fn rotating_does_no_harm(grammar: Grammar, tree: Tree, last: Tree) {
  require is_tree(grammar, tree),
    is_open(grammar, tree),
    have_grouped(grammar, operator_of(grammar, tree))
  require is_parse(grammar.rules, symbol_of(tree), last), groups_left(grammar, last)
  decreases node_count(last)
  claim ends_with(grammar, rotated(grammar, tree, last), tree, last)
    and groups_left(grammar, rotated(grammar, tree, last))

  if leans_left(grammar, last) {
    first = first_of(last)
    has_first(grammar, last)
    rotating_does_no_harm(grammar, tree, first)
    replaces_first(grammar, last, rotated(grammar, tree, first))
  } else {
    replaces_last(grammar, tree, last)
  }
}

// The tokens after a tree's first operand.
spec fn back_of(tree: Tree) -> [Token] {
  children = if children_of(tree) is [only] { children_of(only) } else { children_of(tree) }
  all_leaves(children[min(1, children.size)..])
}

proof fn has_first(grammar: Grammar, tree: Tree) {
  spec first = first_of(tree)

  require is_tree(grammar, tree), leans_left(grammar, tree), groups_left(grammar, tree)

  claim is_parse(grammar.rules, symbol_of(tree), first) and groups_left(grammar, first)
  claim node_count(first) < node_count(tree) and leaves(tree) == leaves(first) + back_of(tree)
  claim if children_of(tree) is [only] {
    is_tree(grammar, only) and children_of(only).size > 1
  } else {
    children_of(tree).size > 1
  }

  if tree is :node(_, rule, children) {
    prove is_parse(grammar.rules, grammar.rules[rule].body[0], children[0])
    splits_at(tree, 0)
    if children is [:node(_, inner, parts)] {
      prove parts.size > 1 and is_parse(grammar.rules, grammar.rules[inner].body[0], parts[0])
      splits_at(children[0], 0)
    }
  }
}

proof fn replaces_first(grammar: Grammar, tree: Tree, first: Tree) {
  spec whole = with_first(tree, first)

  require is_tree(grammar, tree), leans_left(grammar, tree), groups_left(grammar, tree)
  require is_parse(grammar.rules, symbol_of(tree), first), groups_left(grammar, first)

  claim is_parse(grammar.rules, symbol_of(tree), whole) and groups_left(grammar, whole)
  claim leaves(whole) == leaves(first) + back_of(tree)
  claim node_count(whole) == node_count(tree) - node_count(first_of(tree)) + node_count(first)

  has_first(grammar, tree)
  if children_of(tree) is [only] {
    replaces_child(grammar, only, 0, first)
    prove groups_left(grammar, only) and groups_left(grammar, with_child(only, 0, first))
    replaces_child(grammar, tree, 0, with_child(only, 0, first))
  } else {
    replaces_child(grammar, tree, 0, first)
  }
}

proof fn replaces_last(grammar: Grammar, tree: Tree, last: Tree) {
  spec operator = operator_of(grammar, tree)
  spec whole = with_last(grammar, tree, last)

  require is_tree(grammar, tree), is_open(grammar, tree), have_grouped(grammar, operator)
  require last == last_of(grammar, tree)
    or (is_parse(grammar.rules, symbol_of(tree), last) and groups_left(grammar, last))

  claim is_parse(grammar.rules, symbol_of(tree), last) and groups_left(grammar, last)
  claim ends_with(grammar, whole, tree, last)
    and ends_with(grammar, tree, tree, last_of(grammar, tree))
  claim leans_left(grammar, last) or groups_left(grammar, whole)

  at = children_of(operator).size - 1
  child_is_tree(grammar, tree, 0)
  child_is_tree(grammar, operator, at)
  splits_at(tree, 0)
  splits_at(operator, at)
  replaces_child(grammar, operator, at, last)
  if children_of(tree) is [only] and needs_parent(grammar, only) {
    prove not leans_right(grammar, tree)
    replaces_child(grammar, tree, 0, with_child(only, at, last))
  }
}

proof fn child_is_tree(grammar: Grammar, tree: Tree, at: Int) {
  require is_tree(grammar, tree), 0 <= at < children_of(tree).size
  claim is_tree(grammar, children_of(tree)[at])
  claim tree is :node(_, rule, children) and symbol_of(children[at]) == grammar.rules[rule].body[at]
}

proof fn replaces_child(grammar: Grammar, tree: Tree, at: Int, child: Tree) {
  spec children = children_of(tree)
  spec whole = with_child(tree, at, child)

  require is_tree(grammar, tree),
    0 <= at < children.size,
    is_parse(grammar.rules, symbol_of(children[at]), child)

  claim is_parse(grammar.rules, symbol_of(tree), whole)
  claim leaves(whole) == all_leaves(children[..at]) + leaves(child) + all_leaves(children[at + 1..])
  claim node_count(whole) == node_count(tree) - node_count(children[at]) + node_count(child)

  splits_at(whole, at)
}

proof fn splits_at(tree: Tree, at: Int) {
  spec children = children_of(tree)

  require 0 <= at < children.size

  claim leaves(tree)
    == all_leaves(children[..at]) + leaves(children[at]) + all_leaves(children[at + 1..])
  claim node_count(tree)
    == 1 + all_nodes(children[..at]) + node_count(children[at]) + all_nodes(children[at + 1..])
}

proof fn add_up_alike(trees: [Tree], others: [Tree]) {
  require trees.size == others.size,
    every at, tree in trees {
      leaves(tree) == leaves(others[at]) and node_count(tree) == node_count(others[at])
    }

  claim all_leaves(trees) == all_leaves(others) and all_nodes(trees) == all_nodes(others)

  if trees.size > 0 {
    add_up_alike(trees[..trees.size - 1], others[..others.size - 1])
  }
}
