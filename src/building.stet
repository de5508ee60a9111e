// Builds the steps and the tree of a correction, whether the chart chose it or a search found it.

part building_proofs

import ./chart { Layer, Problem, Way }
import ./derivation { Derivation }
import ./steps { Step }
import ./trace { Draft, Goal, built, fits, own_step, subgoals_by, subgoals_of, suits }
import ./tree { Tree, all_nodes }

// The most nodes that a tree may have.
pub type NodeLimit = Int where it >= 0

// A few rules can make a tree of any size, even for no input, by each using the next one twice.
pub data TooLarge { max_nodes: NodeLimit }

TooLarge is Shown {
  fn text(self) -> Text {
    "the parse tree would have more than max_nodes ({@max_nodes}) nodes"
  }
}

// How a goal is met: the steps that correct its stretch, and a tree for each symbol of its phrase.
pub data Piece { steps: Deque<Step>, trees: List<Tree> }

// Returns the chart's piece for the whole input, or none if it's over the limit.
pub fn best_piece(problem: Problem, layers: [Layer], max_nodes: NodeLimit) -> Piece?
    fails TooLarge {
  spec best = trace.best_draft(problem, layers)
  spec is_over_limit = chart.best_score(problem, layers) >= problem.too_high

  proved require trace.is_traceable(problem, layers)
  claim terminates
  claim fails == (not is_over_limit and all_nodes(best.trees) > max_nodes)
  claim if succeeds { (result is none) == is_over_limit }
  claim if succeeds and result is some(piece) { piece.is_like(best) }

  root = trace.root_of(problem)
  best_score = layers[root.size][root.row].scores[0]
  if best_score >= problem.too_high { return none }
  proof counts_nodes(problem, layers, root, max_nodes)
  if best_score.nodes > max_nodes { fail TooLarge { max_nodes } }
  build(problem, :charted(layers, root))
}

pub fn piece_of(problem: Problem, found: Derivation) -> Piece {
  proved require derivation.is_buildable(problem, found)
  claim terminates
  claim result.is_like(found.draft)

  build(problem, :derived(found))
}

// What says which way to take for a goal, and for each of its subgoals in turn.
type Plan = charted(layers: [Layer], goal: Goal) | derived(found: read Derivation)

fn Plan.goal(self) -> Goal {
  match self {
    :charted(_, goal) => goal
    :derived(found) => found.goal
  }
}

fn Plan.way(self, problem: Problem) -> Way {
  proved require @is_sound(problem)

  match self {
    :charted(layers, goal) => layers[goal.size][goal.row].ways[goal.start]
    :derived(found) => found.way
  }
}

// The plan for one of its subgoals, if it has that many.
fn Plan.part(self, problem: Problem, at: Size) -> Plan? {
  proved require @is_sound(problem)
  claim result == @parts(problem).get(at)

  proof unfolds(problem, self)
  match self {
    :charted(layers, goal) =>
      :charted(layers, try subgoals_of(problem, goal, @way(problem)).get(at))
    :derived(found) => :derived((try found.parts.get(at)).value)
  }
}

// A plan that's under way, with the pieces for the first of its parts.
type Frame { plan: Plan, pieces: List<Piece> = [] }

fn build(problem: Problem, plan: Plan) -> Piece {
  proved require plan.is_sound(problem)
  claim terminates
  claim result.is_like(plan.draft(problem))

  // A tree can be deeper than the call stack, so this keeps its own.
  var parents = List<Frame>(), frame = Frame { plan }
  loop {
    invariant is_under_way(problem, frame) and leads_up(problem, plan, parents, frame.plan)
    decreases parents.sum(parent => moves_left(problem, parent, 1)) + moves_left(problem, frame, 0)

    proof unfolds(problem, frame.plan)
    if frame.plan.part(problem, frame.pieces.size) is some(next) {
      proof goes_down(problem, frame, next)
      parents.push(replace(edit frame, Frame { plan: next }))
    } else {
      piece = assemble(problem, frame.plan.goal(), frame.plan.way(problem), take frame.pieces)
      frame = parents.pop() else return piece
      frame.pieces.push(piece)
    }
  }
}

// Makes a goal's piece, once all its subgoals have theirs.
fn assemble(problem: Problem, goal: Goal, way: Way, take pieces: List<Piece>) -> Piece {
  spec draft = built(problem, goal, way, draft_at(old pieces, 0), draft_at(old pieces, 1))

  proved require suits(problem, goal, way) and pieces.size == subgoals_by(problem, goal, way).size
  proved require if pieces.size > 0 {
    fits(problem, subgoals_by(problem, goal, way)[0], draft_at(pieces, 0))
  }

  claim result.is_like(draft)

  match (problem.grammar().rows[goal.row], way) {
    (_, :from_empty | :from_token) => own_piece(problem, goal, way)
    (_, :delete_first) => joined(own_piece(problem, goal, way), pieces.remove(0))
    (_, :delete_last) => joined(pieces.remove(0), own_piece(problem, goal, way))
    (_, :split(_)) => {
      first = pieces.remove(0)
      joined(first, pieces.remove(0))
    }
    (:name(name, _), :rule(rule)) => {
      body = pieces.remove(0)
      Piece { steps: body.steps, trees: [:node(name, rule, body.trees)] }
    }
    else => panic("a row's way suits its shape")
  }
}

// The piece for a way's own step, which is empty if it takes none.
fn own_piece(problem: Problem, goal: Goal, way: Way) -> Piece {
  proved require suits(problem, goal, way)

  step = own_step(problem, goal, way) else return Piece { steps: Deque(), trees: [] }
  trees: List<Tree> = if step.made() is some(token) { [:leaf(token)] } else { [] }
  Piece { steps: Deque.of([step]), trees }
}

fn joined(take first: Piece, take second: Piece) -> Piece {
  claim result.steps.items() == old first.steps.items() + old second.steps.items()
  claim result.trees == old first.trees + old second.trees

  first.trees.append(take second.trees)
  Piece { steps: chained(take first.steps, take second.steps), trees: take first.trees }
}

// Only the shorter side is moved. Otherwise a deep tree would move every step at every level.
fn chained(take front: Deque<Step>, take back: Deque<Step>) -> Deque<Step> {
  spec both = old front.items() + old back.items()

  claim result.items() == both

  if front.size < back.size {
    while front.pop_back() is some(step) {
      // A step only crosses from one side to the other.
      invariant front.items() + back.items() == both
      decreases front.size

      back.push_front(step)
    }

    return back
  }

  while back.pop_front() is some(step) {
    // As above, a step only crosses from one side to the other.
    invariant front.items() + back.items() == both
    decreases back.size

    front.push_back(step)
  }

  front
}
