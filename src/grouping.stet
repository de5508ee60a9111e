// The proof that any parse can be regrouped as a tidy chart would have it, with the same leaves and
// as many nodes.

import ./grammar { Rule, Symbol }
import ./steps { Token }
import ./tree { Tree, all_leaves, all_nodes, are_parses, is_parse, leaves, node_count }

pub spec fn ends_left_recursive(rules: [Rule], trees: [Tree]) -> Bool {
  trees.last() is some(:node(_, rule, _)) and rule < rules.size and rules[rule].is_left_recursive()
}

spec fn groups_right(rules: [Rule], rule: Size, children: [Tree]) -> Bool {
  rule < rules.size and rules[rule].is_right_recursive() and ends_left_recursive(rules, children)
}

pub spec fn groups_left(rules: [Rule], tree: Tree) -> Bool {
  if tree is :node(_, rule, children) {
    not groups_right(rules, rule, children)
      and every child in children { groups_left(rules, child) }
  }
}

pub spec fn regrouped(rules: [Rule], tree: Tree) -> Tree {
  :node(name, rule, children) = tree else return tree
  tidied = children.map(child => regrouped(rules, child))
  last = tidied.last() else return tree
  rotated(rules, name, rule, tidied, last)
}

// A node with `last` for its last child. If that would group to the right, as in `a + (b + c)`, the
// node moves down to take `b`.
spec fn rotated(rules: [Rule], name: Text, rule: Size, children: [Tree], last: Tree) -> Tree {
  if not 0 < children.size <= Size.max_items() { return last }
  if groups_right(rules, rule, [last]) and last is :node(_, inner, parts) and parts.size > 0 {
    :node(name, inner, parts.with_item_at(0, rotated(rules, name, rule, children, parts[0])))
  } else {
    :node(name, rule, children.with_item_at(children.size - 1, last))
  }
}

pub proof fn regrouping_does_no_harm(rules: [Rule], symbol: Symbol, tree: Tree) {
  require is_parse(rules, symbol, tree)
  claim is_regrouping(rules, symbol, regrouped(rules, tree), leaves(tree), node_count(tree))

  if tree is :node(name, rule, children) {
    tidied = children.map(child => regrouped(rules, child))
    prove every at, child in children {
      is_regrouping(rules, rules[rule].body[at], tidied[at], leaves(child), node_count(child))
    } by {
      regrouping_does_no_harm(rules, rules[rule].body[at], child)
    }

    add_up_alike(children, tidied)
    if tidied.last() is some(last) { rotating_does_no_harm(rules, name, rule, tidied, last) }
  }
}

pub spec fn is_regrouping(
  rules: [Rule],
  symbol: Symbol,
  tree: Tree,
  tokens: [Token],
  nodes: Int,
) -> Bool {
  is_parse(rules, symbol, tree)
    and groups_left(rules, tree)
    and leaves(tree) == tokens
    and node_count(tree) == nodes
}

proof fn rotating_does_no_harm(
  rules: [Rule],
  name: Text,
  rule: Size,
  children: [Tree],
  last: Tree,
) {
  spec front = children[..max(children.size - 1, 0)]

  require rule < rules.size, rules[rule].name == name, children.size > 0
  require are_parses(rules, rules[rule].body, children),
    is_parse(rules, rules[rule].body[front.size], last)
  require groups_left(rules, last), every child in children { groups_left(rules, child) }

  claim is_regrouping(
    rules,
    :name(name),
    rotated(rules, name, rule, children, last),
    all_leaves(front) + leaves(last),
    1 + all_nodes(front) + node_count(last),
  )

  if groups_right(rules, rule, [last]) and last is :node(_, _, parts) {
    rotating_does_no_harm(rules, name, rule, children, parts[0])
    moved = rotated(rules, name, rule, children, parts[0])
    prove parts.with_item_at(0, moved) == [moved] + parts[1..] and parts == [parts[0]] + parts[1..]
  } else {
    prove children.with_item_at(front.size, last) == front + [last]
  }
}

proof fn add_up_alike(trees: [Tree], others: [Tree]) {
  require trees.size == others.size,
    every at, tree in trees {
      leaves(tree) == leaves(others[at]) and node_count(tree) == node_count(others[at])
    }

  claim all_leaves(trees) == all_leaves(others) and all_nodes(trees) == all_nodes(others)

  if trees.size > 0 {
    add_up_alike(trees[..trees.size - 1], others[..others.size - 1])
  }
}
