// The choices that a search has yet to try. A goal is wanted if it's the root, or if a choice is
// waiting for its next derivation. Only the choices of wanted goals are handed out.

import ./chart { Way }
import ./score { Score }
import ./trace { Goal }

// A way to meet a goal, and which derivations of its first and second subgoals to use. Each goal's
// best one has rank 0, and so does a subgoal that the way doesn't have.
pub data Choice { goal: Goal, way: Way, first_rank: Size = 0, second_rank: Size = 0 }

pub fn Choice.rank(self, at: Size) -> Size {
  if at == 0 { @first_rank } else { @second_rank }
}

// A choice, and the least that it can score.
pub data Candidate { choice: Choice, bound: Score }

// A wanted goal, and the bound of its best candidate. Tickets that are out of date are skipped.
data Ticket { goal: Goal, bound: Score }

pub type Agenda {
  pub readonly root: Goal,
  ready: Map<Goal, Heap<Candidate>>,
  // By the goal that they're waiting for.
  waiting: Map<Goal, List<Choice>>,
  tickets: Heap<Ticket>,
}

pub fn Agenda.new(root: Goal) -> Agenda {
  Agenda { root, ready: Map(), waiting: Map(), tickets: Heap() }
}

pub fn Agenda.is_wanted(self, goal: Goal) -> Bool { goal == @root or @waiting.has(goal) }

pub fn Agenda.add(edit self, candidate: Candidate) {
  goal = candidate.choice.goal
  edit ready = @ready.get_or_insert(goal, Heap())
  is_best = not (ready.peek() is some(best) and best.bound <= candidate.bound)
  ready.push(candidate, (a, b) => a.bound < b.bound)
  if is_best { @issue_ticket(goal) }
}

pub fn Agenda.wait(edit self, choice: Choice, subgoal: Goal) {
  was_wanted = @is_wanted(subgoal)
  @waiting.get_or_insert(subgoal, []).push(choice)
  if not was_wanted { @issue_ticket(subgoal) }
}

// Removes and returns the choices that were waiting for a goal.
pub fn Agenda.release(edit self, goal: Goal) -> List<Choice> { @waiting.swap_remove(goal) else [] }

// Removes and returns the best candidate of any wanted goal.
pub fn Agenda.pop(edit self) -> Candidate? {
  while @tickets.pop((a, b) => a.bound < b.bound) is some(ticket) {
    if @ticket_for(ticket.goal) != ticket { continue }
    best = @ready[ticket.goal].pop((a, b) => a.bound < b.bound)
    @issue_ticket(ticket.goal)
    return best
  }

  none
}

fn Agenda.ticket_for(self, goal: Goal) -> Ticket? {
  if not @is_wanted(goal) { return none }
  Ticket { goal, bound: (try (try @ready.get(goal)).peek()).bound }
}

fn Agenda.issue_ticket(edit self, goal: Goal) {
  if @ticket_for(goal) is some(ticket) { @tickets.push(ticket, (a, b) => a.bound < b.bound) }
}
