// Why `build` makes the correction that a plan stands for, and comes to an end.

part of building

pub spec fn Piece.is_like(self, draft: Draft) -> Bool {
  @steps.items() == draft.steps and @trees == draft.trees
}

spec fn draft_at(pieces: [Piece], at: Int) -> Draft {
  piece = pieces.get(at) else return trace.no_draft()
  Draft { steps: piece.steps.items(), trees: piece.trees }
}

spec fn Plan.is_sound(self, problem: Problem) -> Bool {
  match self {
    :charted(layers, goal) =>
      trace.is_traceable(problem, layers) and trace.is_within_limit(problem, layers, goal)
    :derived(found) => derivation.is_buildable(problem, found)
  }
}

spec fn Plan.draft(self, problem: Problem) -> Draft {
  match self {
    :charted(layers, goal) => trace.chosen(problem, layers, goal)
    :derived(found) => found.draft
  }
}

spec fn Plan.parts(self, problem: Problem) -> [Plan] {
  match self {
    :charted(layers, goal) =>
      trace.subgoals_for(problem, layers, goal).map(subgoal => Plan.charted(layers, subgoal))
    :derived(found) => found.parts.map(part => Plan.derived(part.value))
  }
}

spec fn Plan.part_draft(self, problem: Problem, at: Int) -> Draft {
  if @parts(problem).get(at) is some(part) { part.draft(problem) } else { trace.no_draft() }
}

// How many goals are met in following it.
spec fn Plan.size(self, problem: Problem) -> Int {
  claim result >= 1

  match self {
    :charted(layers, goal) => charted_size(problem, layers, goal)
    :derived(found) => derived_size(found)
  }
}

spec fn charted_size(problem: Problem, layers: [Layer], goal: Goal) -> Int {
  decreases (goal.size, trace.score_of(layers, goal).measure(), trace.turn_of(layers, goal))
  claim result >= 1

  subgoals = trace.subgoals_for(problem, layers, goal)
  first = if subgoals.size > 0 and trace.is_below(layers, subgoals[0], goal) {
    charted_size(problem, layers, subgoals[0])
  } else {
    0
  }

  second = if subgoals.size > 1 and trace.is_below(layers, subgoals[1], goal) {
    charted_size(problem, layers, subgoals[1])
  } else {
    0
  }

  1 + first + second
}

spec fn derived_size(found: Derivation) -> Int {
  claim result >= 1

  1 + found.parts.sum(part => derived_size(part.value))
}

// This is all that `build` needs to know of either kind of plan.
proof fn unfolds(problem: Problem, plan: Plan) {
  spec parts = plan.parts(problem)

  require plan.is_sound(problem)

  claim suits(problem, plan.goal(), plan.way(problem))
    and parts.size == subgoals_by(problem, plan.goal(), plan.way(problem)).size
  claim if parts.size > 0 {
    fits(problem, subgoals_by(problem, plan.goal(), plan.way(problem))[0], parts[0].draft(problem))
  }

  claim plan.draft(problem) == built(
    problem,
    plan.goal(),
    plan.way(problem),
    plan.part_draft(problem, 0),
    plan.part_draft(problem, 1),
  )
  claim every part in parts { part.is_sound(problem) }
  claim plan.size(problem) == 1 + parts.sum(part => part.size(problem))

  if plan is :charted(layers, goal) {
    trace.leads_down(problem, layers, goal)
    if trace.subgoals_for(problem, layers, goal).first() is some(first) {
      trace.chosen_fits(problem, layers, first)
    }
  }
}

spec fn is_under_way(problem: Problem, frame: Frame) -> Bool {
  parts = frame.plan.parts(problem)
  frame.plan.is_sound(problem)
    and frame.pieces.size <= parts.size
    and every at, piece in frame.pieces { piece.is_like(parts[at].draft(problem)) }
}

// Each parent is waiting for the next, and the last is waiting for `inner`.
spec fn leads_up(problem: Problem, whole: Plan, parents: [Frame], inner: Plan) -> Bool {
  parent = parents.last() else return inner.draft(problem) == whole.draft(problem)
  is_under_way(problem, parent)
    and parent.pieces.size < parent.plan.parts(problem).size
    and inner.draft(problem) == parent.plan.part_draft(problem, parent.pieces.size)
    and leads_up(problem, whole, parents[..parents.size - 1], parent.plan)
}

// It takes one move to go down to a goal, and one to come back.
spec fn moves_left(problem: Problem, frame: Frame, begun: Size) -> Int {
  claim result >= 1

  parts = frame.plan.parts(problem)
  1 + 2 * parts[min(frame.pieces.size + begun, parts.size)..].sum(part => part.size(problem))
}

proof fn goes_down(problem: Problem, frame: Frame, next: Plan) {
  require next.is_sound(problem), frame.plan.parts(problem).get(frame.pieces.size) == next
  claim moves_left(problem, frame, 1) + moves_left(problem, Frame { plan: next }, 0)
    < moves_left(problem, frame, 0)

  unfolds(problem, next)
}

// A score tells whether the tree is too large, even if it has stopped counting. An input is never
// long enough for countless edits, so nearly all of those have to add a leaf.
proof fn counts_nodes(problem: Problem, layers: [Layer], goal: Goal, max_nodes: NodeLimit) {
  spec draft = trace.chosen(problem, layers, goal)

  require trace.is_traceable(problem, layers), trace.is_within_limit(problem, layers, goal)

  claim (trace.score_of(layers, goal).nodes > max_nodes) == (all_nodes(draft.trees) > max_nodes)

  trace.chosen_fits(problem, layers, goal)
  trace.chosen_has_score(problem, layers, goal)
  steps.edits_have_tokens(draft.steps)
  tree.leaves_are_nodes(draft.trees)
}
