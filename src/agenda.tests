const whole = Goal { row: 0, start: 0, size: 2 }
const half = Goal { row: 0, start: 0, size: 1 }

fn costing(goal: Goal, cost: u64) -> Candidate {
  Candidate { choice: Choice { goal, way: :split(0) }, bound: Score { cost } }
}

test "the root's candidates come out from the best to the worst" {
  var agenda = Agenda(whole)
  for cost in [3, 1, 2, 1] { agenda.add(costing(whole, u64(cost))) }
  expect List.filled_by(5, _ => agenda.pop()?.bound.cost) == [1, 1, 2, 3, none]
}

test "another goal's only come out while a choice waits for it" {
  var agenda = Agenda(whole)
  for candidate in [costing(half, 1), costing(half, 2), costing(whole, 3), costing(whole, 4)] {
    agenda.add(candidate)
  }

  waiter = costing(whole, 3)
  expect agenda.pop() == waiter
  agenda.wait(waiter.choice, half)
  expect agenda.pop() == costing(half, 1)
  expect agenda.release(half) == [waiter.choice]
  expect agenda.pop() == costing(whole, 4) and agenda.pop() is none
  agenda.wait(waiter.choice, half)
  expect agenda.pop() == costing(half, 2)
}
