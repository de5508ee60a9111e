// The proof that any steps can have their deletions put off as a tidy chart would have them, and
// still make the same tokens, at a price that's as good.

import ./chart { Problem }
import ./steps {
  Step, Token, adds_as_spelled, changes_kinds, edit_count, source, spares_fixed, target, total_cost,
}

// The step could be taken before the token is deleted, or with that token in place of its own.
pub spec fn could_come_first(problem: Problem, step: Step, deleted: Token) -> Bool {
  opaque

  match step {
    :insert(_) => true
    :keep(token) => problem.can_stand_in(token.kind, deleted, token)
    :replace(token, added) => problem.can_stand_in(added.kind, deleted, token)
    :delete(_) => false
  }
}

// The step at `early` begins a run of deletions up to `late`, and the next step could come first.
spec fn is_too_soon(problem: Problem, steps: [Step], early: Int, late: Int, next: Step) -> Bool {
  0 <= early < late <= steps.size
    and (every at in early..late { steps[at] is :delete(_) })
    and steps[early] is :delete(deleted)
    and could_come_first(problem, next, deleted)
}

pub spec fn delete_late(problem: Problem, steps: [Step]) -> Bool {
  opaque

  every late, next in steps {
    every early in 0..late { not is_too_soon(problem, steps, early, late, next) }
  }
}

pub proof fn splits(problem: Problem, steps: [Step], cut: Int) {
  require 0 <= cut <= steps.size
  claim if delete_late(problem, steps) {
    delete_late(problem, steps[..cut]) and delete_late(problem, steps[cut..])
  }
}

pub proof fn blocks_none(problem: Problem, steps: [Step]) {
  require delete_late(problem, steps), steps.size > 1, target(steps[..steps.size - 1]).size == 0
  claim steps[0] is :delete(deleted)
    and not could_come_first(problem, steps[steps.size - 1], deleted)
}

pub spec fn delayed(problem: Problem, steps: [Step]) -> [Step] {
  opaque

  last = steps.last() else return []
  followed_by(problem, delayed(problem, steps[..steps.size - 1]), last)
}

// Adds a step, but ahead of any deletions that were too soon.
spec fn followed_by(problem: Problem, steps: [Step], next: Step) -> [Step] {
  decreases steps.size

  early = too_soon(problem, steps, next)
  some(:delete(deleted)) = steps.get(early) else return steps + [next]
  followed_by(problem, steps[..early], moved(problem, next, deleted))
    + put_off(steps[early..], next)
}

// Where a deletion is too soon for the next step, or else the end.
spec fn too_soon(problem: Problem, steps: [Step], next: Step) -> Int {
  claim 0 <= result <= steps.size
  claim if result < steps.size {
    is_too_soon(problem, steps, result, steps.size, next)
  } else {
    every early in 0..steps.size { not is_too_soon(problem, steps, early, steps.size, next) }
  }

  range_list(0, steps.size).find_where(at => is_too_soon(problem, steps, at, steps.size, next))
    else steps.size
}

spec fn moved(problem: Problem, step: Step, deleted: Token) -> Step {
  if step is :keep(made) | :replace(_, made) { problem.step_to(made.kind, deleted) } else { step }
}

// The deletions that follow a step, once it's moved ahead of them.
spec fn put_off(deletions: [Step], step: Step) -> [Step] {
  if deletions.size > 0 and step is :keep(token) | :replace(token, _) {
    deletions[1..] + [Step.delete(token)]
  } else {
    deletions
  }
}

spec fn are_fair(problem: Problem, steps: [Step]) -> Bool {
  adds_as_spelled(problem.spellings, steps) and changes_kinds(steps)
}

// They make the same tokens from the same input, by edits that are as good.
pub spec fn will_do_for(problem: Problem, steps: [Step], others: [Step]) -> Bool {
  steps.size == others.size
    and source(steps) == source(others)
    and target(steps) == target(others)
    and are_fair(problem, steps)
    and if spares_fixed(others) {
      spares_fixed(steps)
        and (total_cost(problem.costs, steps), edit_count(steps))
          <= (total_cost(problem.costs, others), edit_count(others))
    }
}

pub proof fn delaying_does_no_harm(problem: Problem, steps: [Step]) {
  require adds_as_spelled(problem.spellings, steps), changes_kinds(steps)
  claim delete_late(problem, delayed(problem, steps))
    and will_do_for(problem, delayed(problem, steps), steps)

  if steps.last() is some(last) {
    front = steps[..steps.size - 1]
    delaying_does_no_harm(problem, front)
    following_does_no_harm(problem, delayed(problem, front), last)
    joins(problem, delayed(problem, front), front, [last], [last])
  }
}

proof fn following_does_no_harm(problem: Problem, steps: [Step], next: Step) {
  require delete_late(problem, steps), are_fair(problem, steps), are_fair(problem, [next])
  decreases steps.size
  claim delete_late(problem, followed_by(problem, steps, next))
    and will_do_for(problem, followed_by(problem, steps, next), steps + [next])

  early = too_soon(problem, steps, next)
  if steps.get(early) is some(:delete(deleted)) {
    (front, deletions, first) = (steps[..early], steps[early..], moved(problem, next, deleted))
    rest = put_off(deletions, next)
    splits(problem, steps, early)
    moving_does_no_harm(problem, deletions, deleted, next)
    following_does_no_harm(problem, front, first)
    deletions_may_follow(problem, followed_by(problem, front, first), rest)
    joins(problem, followed_by(problem, front, first), front + [first], rest, rest)
    joins(problem, front, front, [first] + rest, deletions + [next])
  }
}

proof fn deletions_may_follow(problem: Problem, steps: [Step], deletions: [Step]) {
  require delete_late(problem, steps), every step in deletions { step is :delete(_) }
  claim delete_late(problem, steps + deletions)
}

proof fn moving_does_no_harm(problem: Problem, deletions: [Step], deleted: Token, next: Step) {
  spec first = moved(problem, next, deleted)
  spec rest = put_off(deletions, next)

  require deletions.first() == :delete(deleted), every step in deletions { step is :delete(_) }
  require are_fair(problem, [next]), could_come_first(problem, next, deleted)

  claim will_do_for(problem, [first] + rest, deletions + [next])
  claim are_fair(problem, [first]) and every step in rest { step is :delete(_) }

  between = deletions[1..]
  prove deletions == [Step.delete(deleted)] + between and target(between).size == 0
  if next is :keep(token) | :replace(token, _) {
    prove will_do_for(problem, [first, :delete(token)], [:delete(deleted), next])
    passes_over(problem, between, first, :delete(token), :delete(deleted), next)
  } else {
    prove target(deletions).size == 0
  }
}

// Deletions between two steps don't change how those compare with two others.
proof fn passes_over(
  problem: Problem,
  between: [Step],
  first: Step,
  last: Step,
  old_first: Step,
  old_last: Step,
) {
  require will_do_for(problem, [first, last], [old_first, old_last]),
    first.before() == old_first.before()
  require target(between).size == 0, every step in between { step is :delete(_) }
  claim will_do_for(problem, [first] + (between + [last]), [old_first] + between + [old_last])
}

proof fn joins(problem: Problem, front: [Step], old_front: [Step], back: [Step], old_back: [Step]) {
  require will_do_for(problem, front, old_front), will_do_for(problem, back, old_back)
  claim will_do_for(problem, front + back, old_front + old_back)
}
