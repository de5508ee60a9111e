// Finds the cheapest edits that make a short sequence of tokens fit a context-free grammar.

pub module

// No grammar, input or cost can put an index out of range, or make a sum overflow.
must only panic explicitly

part src/listing, src/listing_proofs

import ./src/building
import ./src/chart
import ./src/edits
import ./src/grammar as grammars
import ./src/patience { Patience }
import ./src/steps { edit_count, read_the_same, source, spares_fixed, target, total_cost }
import ./src/tree { is_parse, leaves, node_count }

pub type Symbol = grammars.Symbol
pub type Rule = grammars.Rule
pub type Grammar = grammars.Grammar
pub type UndefinedName = grammars.UndefinedName
pub type Token = steps.Token
pub type Step = steps.Step
pub type Edit = edits.Edit
pub type Cost = steps.Cost
pub type Costs = steps.Costs
pub type Spellings = steps.Spellings
pub type Tree = tree.Tree
pub type NodeLimit = building.NodeLimit
pub type TooLarge = building.TooLarge

pub data Repair {
  cost: Cost,
  // The changes, from left to right.
  edits: List<Edit>,
  // The same changes with the kept tokens among them, as a diff would show them.
  steps: List<Step>,
  tokens: List<Token>,
  tree: Tree,
}

const default_max_nodes = 1_000_000

// Returns the cheapest correction of the input, or none if none costs `max_cost` or less. Of the
// cheapest ones, it returns one with the fewest edits, and of those, one with the smallest tree. It
// fails if even that tree has more than `max_nodes` nodes.
//
// A token that it adds has the text that `spellings` gives for its kind, or else is spelled like
// its kind.
//
// The time grows with the cube of the input's size, and the memory with its square.
pub fn repair(
  grammar: Grammar,
  input: [Token],
  max_cost: Cost,
  costs: Costs = Costs {},
  max_nodes: NodeLimit = default_max_nodes,
  spellings: Spellings = Map(),
) -> Repair? fails TooLarge {
  claim never panics
  claim terminates

  // The steps turn the input into the corrected tokens, and the tree is a parse of those.
  claim if succeeds and result is some(found) {
    is_correction(grammar, input, found.steps, found.tree) and found.tokens == leaves(found.tree)
  }

  // The edits are the steps that change something, and making them gives the corrected tokens.
  claim if succeeds and result is some(found) {
    found.edits.map(change => change.step()) == found.steps.filter(step => step is not :keep(_))
      and edits.applied(input, found.edits) == found.tokens
  }

  // An editor can mark the edits in the original input, and show the tokens that they add.
  claim if succeeds and result is some(found) {
    edits.are_in_place(input, found.edits) and steps.adds_as_spelled(spellings, found.steps)
  }

  // The cost is that of the steps, and is within the limit.
  claim if succeeds and result is some(found) {
    found.cost == total_cost(costs, found.steps) and found.cost <= max_cost
  }

  // No correction is cheaper, or as cheap with fewer edits. If there's no result, then every
  // correction is over the limit.
  claim every other: Correction {
    if succeeds and is_correction(grammar, input, other.steps, other.tree) {
      if result is some(found) {
        (found.cost, edit_count(found.steps))
          <= (total_cost(costs, other.steps), edit_count(other.steps))
      } else {
        total_cost(costs, other.steps) > max_cost
      }
    }
  }

  // Valid input comes back untouched.
  claim every parse: Tree {
    if succeeds and is_parse_of(grammar, input, parse) {
      result is some(found) and found.tokens == input and found.edits.is_empty() and found.cost == 0
    }
  }

  // The corrected tokens have all the fixed ones, in order, and no others that are fixed.
  claim if succeeds and result is some(found) {
    steps.fixed_in(found.tokens) == steps.fixed_in(input)
  }

  // The tree is within its limit too.
  claim if succeeds and result is some(found) { node_count(found.tree) <= max_nodes }

  // Of all the cheapest corrections and all their parses, none has a smaller tree. So there's no
  // failure if any of them fits.
  claim every best: Correction {
    if is_cheapest(grammar, input, costs, best) {
      if fails {
        node_count(best.tree) > max_nodes
      } else if result is some(found) {
        node_count(found.tree) <= node_count(best.tree)
      }
    }
  }

  // Valid input is never refused, if it has any parse that fits.
  claim every parse: Tree {
    if is_parse_of(grammar, input, parse) and node_count(parse) <= max_nodes { succeeds }
  }

  // It never fails where the answer is none.
  claim if fails {
    any best: Correction {
      is_correction(grammar, input, best.steps, best.tree)
        and total_cost(costs, best.steps) <= max_cost
        and node_count(best.tree) > max_nodes
    }
  }

  problem = chart.Problem(grammar, input, costs, max_cost, spellings)
  layers = chart.fill(problem)
  proof traces_the_best(problem, layers)
  repair_of(costs, try building.best_piece(problem, layers, max_nodes))
}

// How many suggestions a caller wants, at most.
pub type Count = Int where it >= 1

pub data Suggestions {
  // From the best to the worst.
  repairs: List<Repair>,
  // No other suggestion is within reach.
  is_complete: Bool,
}

// Returns the best corrections whose tokens read differently, up to `count` of them. They're ranked
// as `repair` ranks them, and the first is the one that it returns. None costs more than
// `max_cost`, or more than `margin` above the first. Valid input is its own only suggestion.
//
// It fails just where `repair` does. If a later tree is too large, the list stops before it.
pub fn suggest(
  grammar: Grammar,
  input: [Token],
  max_cost: Cost,
  count: Count,
  costs: Costs = Costs {},
  max_nodes: NodeLimit = default_max_nodes,
  margin: Cost? = none,
  spellings: Spellings = Map(),
) -> Suggestions fails TooLarge {
  claim never panics
  claim terminates

  // It begins with the answer that `repair` gives, and so is only empty if that's none.
  claim succeeds == (repair(grammar, input, max_cost, costs, max_nodes, spellings) returns _)
  claim if succeeds {
    result.repairs.first() == repair(grammar, input, max_cost, costs, max_nodes, spellings)
  }

  // Each one is a real correction, and they're within all four limits.
  claim if succeeds {
    result.repairs.size <= count and every found in result.repairs {
      is_honest_with(grammar, input, costs, found, spellings)
        and is_in_reach(result, max_cost, margin, found.cost)
        and node_count(found.tree) <= max_nodes
    }
  }

  // They're in order, and no two read the same.
  claim if succeeds { are_ranked(costs, result.repairs) }

  // Valid input comes back untouched and alone.
  claim every parse: Tree {
    if succeeds and is_parse_of(grammar, input, parse) {
      result.is_complete
        and result.repairs is [only]
        and only.tokens == input
        and only.edits.is_empty()
    }
  }

  // For broken input, none is passed over. Whatever is within reach is listed, with edits and a
  // tree that are at least as good. Or else it's no better than the last one, and the list isn't
  // complete.
  claim every other: Correction {
    if succeeds
        and is_broken(grammar, input)
        and may_suggest_with(grammar, input, other, spellings)
        and is_in_reach(result, max_cost, margin, total_cost(costs, other.steps)) {
      is_listed(costs, result.repairs, other)
        or (not result.is_complete
          and result.repairs.last() is some(last)
          and last.correction().rank(costs) <= other.rank(costs))
    }
  }

  // A list that isn't complete has left out a suggestion that's within reach, for a good reason.
  claim if succeeds and not result.is_complete {
    any next: Correction {
      may_suggest_with(grammar, input, next, spellings)
        and is_in_reach(result, max_cost, margin, total_cost(costs, next.steps))
        and is_new(result.repairs, next)
        and (result.repairs.size == count
          or is_in_the_way_with(grammar, input, costs, max_nodes, result.repairs, next, spellings))
    }
  }

  problem = chart.Problem(grammar, input, costs, max_cost, spellings)
  layers = chart.fill(problem)
  proof traces_the_best(problem, layers)
  best = building.best_piece(problem, layers, max_nodes)
    else return Suggestions { repairs: [], is_complete: true }
  first = repair_of(costs, best)
  if first.edits.is_empty() { return Suggestions { repairs: [first], is_complete: true } }

  reach = first.cost + min(margin else max_cost, max_cost - first.cost)
  suggestions_from(problem, layers, first, Limits { reach, count, max_nodes }, Patience(problem))
}

fn repair_of(costs: Costs, take piece: building.Piece) -> Repair {
  proved require piece.trees.size == 1 and total_cost(costs, piece.steps.items()) <= Int.max_value()
  claim result.steps == old piece.steps.items() and result.tree == old piece.trees[0]
  claim describes_steps(costs, result)

  path = (take piece.steps).into_list()
  Repair {
    cost: steps.cost_of(costs, path),
    edits: edits.edits_in(path),
    steps: path,
    tokens: steps.corrected(path),
    tree: piece.trees.remove(0),
  }
}

// Spellings never change whether there's a correction, or what the best one costs.
pub proof fn spellings_keep_the_cost(
  grammar: Grammar,
  input: [Token],
  max_cost: Cost,
  costs: Costs,
  max_nodes: NodeLimit,
  spellings: Spellings,
  other_spellings: Spellings,
) {
  claim if repair(grammar, input, max_cost, costs, max_nodes, spellings) returns found {
    not (repair(grammar, input, max_cost, costs, max_nodes, other_spellings) fails _)
      and found?.cost == repair(grammar, input, max_cost, costs, max_nodes, other_spellings)?.cost
  }
}

// A correction is some steps that begin with the input and spare its fixed tokens, and a parse of
// the tokens that they end with.
pub spec fn is_correction(grammar: Grammar, input: [Token], path: [Step], parse: Tree) -> Bool {
  source(path) == input
    and spares_fixed(path)
    and target(path) == leaves(parse)
    and is_parse(grammar.rules, :name(grammar.start), parse)
}

pub spec fn is_parse_of(grammar: Grammar, tokens: [Token], parse: Tree) -> Bool {
  is_parse(grammar.rules, :name(grammar.start), parse) and leaves(parse) == tokens
}

// A correction of any size, even if it would never fit in memory.
pub spec data Correction { steps: List<Step>, tree: Tree }

// It's a correction, and no other is cheaper, or as cheap with fewer edits.
pub spec fn is_cheapest(grammar: Grammar, input: [Token], costs: Costs, best: Correction) -> Bool {
  is_correction(grammar, input, best.steps, best.tree) and every other: Correction {
    if is_correction(grammar, input, other.steps, other.tree) {
      (total_cost(costs, best.steps), edit_count(best.steps))
        <= (total_cost(costs, other.steps), edit_count(other.steps))
    }
  }
}

pub spec fn is_broken(grammar: Grammar, input: [Token]) -> Bool {
  every parse: Tree { not is_parse_of(grammar, input, parse) }
}

// It's a correction that adds tokens as they're spelled, and replaces none by one of its own kind.
pub spec fn may_suggest_with(
  grammar: Grammar,
  input: [Token],
  other: Correction,
  spellings: Spellings,
) -> Bool {
  is_correction(grammar, input, other.steps, other.tree)
    and steps.adds_as_spelled(spellings, other.steps)
    and steps.changes_kinds(other.steps)
}

pub spec fn Repair.correction(self) -> Correction { Correction { steps: @steps, tree: @tree } }

// The lower, the better.
pub spec fn Correction.rank(self, costs: Costs) -> (Int, Int, Int) {
  (total_cost(costs, @steps), edit_count(@steps), node_count(@tree))
}

pub spec fn is_honest_with(
  grammar: Grammar,
  input: [Token],
  costs: Costs,
  found: Repair,
  spellings: Spellings,
) -> Bool {
  may_suggest_with(grammar, input, found.correction(), spellings)
    and describes_steps(costs, found)
    and steps.fixed_in(found.tokens) == steps.fixed_in(input)
}

// Its cost, edits and tokens are those of its steps.
pub spec fn describes_steps(costs: Costs, found: Repair) -> Bool {
  found.cost == total_cost(costs, found.steps)
    and found.tokens == target(found.steps)
    and found.edits.map(change => change.step()) == found.steps.filter(step => step is not :keep(_))
    and edits.applied(source(found.steps), found.edits) == found.tokens
    and edits.are_in_place(source(found.steps), found.edits)
}

pub spec fn is_in_reach(list: Suggestions, max_cost: Cost, margin: Cost?, cost: Int) -> Bool {
  cost <= max_cost
    and if margin is some(extra) and list.repairs.first() is some(first) {
      cost <= first.cost + extra
    }
}

pub spec fn are_ranked(costs: Costs, repairs: [Repair]) -> Bool {
  every at, later in repairs {
    every earlier in repairs[..at] {
      earlier.correction().rank(costs) <= later.correction().rank(costs)
        and not read_the_same(later.tokens, earlier.tokens)
    }
  }
}

// One of the repairs reads the same, and ranks at least as well.
pub spec fn is_listed(costs: Costs, repairs: [Repair], other: Correction) -> Bool {
  any found in repairs {
    read_the_same(found.tokens, target(other.steps))
      and found.correction().rank(costs) <= other.rank(costs)
  }
}

pub spec fn is_new(repairs: [Repair], other: Correction) -> Bool {
  every found in repairs { not read_the_same(target(other.steps), found.tokens) }
}

// Its tree is too large, and all that would fit and rank better are listed.
pub spec fn is_in_the_way_with(
  grammar: Grammar,
  input: [Token],
  costs: Costs,
  max_nodes: NodeLimit,
  repairs: [Repair],
  next: Correction,
  spellings: Spellings,
) -> Bool {
  node_count(next.tree) > max_nodes and every other: Correction {
    if may_suggest_with(grammar, input, other, spellings) and node_count(other.tree) <= max_nodes {
      is_listed(costs, repairs, other) or next.rank(costs) <= other.rank(costs)
    }
  }
}

// These three are for the claims of a caller who gives no spellings, since a spec function's
// parameter can't have a default.

pub spec fn may_suggest(grammar: Grammar, input: [Token], other: Correction) -> Bool {
  may_suggest_with(grammar, input, other, Map())
}

pub spec fn is_honest(grammar: Grammar, input: [Token], costs: Costs, found: Repair) -> Bool {
  is_honest_with(grammar, input, costs, found, Map())
}

pub spec fn is_in_the_way(
  grammar: Grammar,
  input: [Token],
  costs: Costs,
  max_nodes: NodeLimit,
  repairs: [Repair],
  next: Correction,
) -> Bool {
  is_in_the_way_with(grammar, input, costs, max_nodes, repairs, next, Map())
}
