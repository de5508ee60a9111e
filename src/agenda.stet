// The choices that a search has yet to try. A goal is wanted if it's the root, or if a choice is
// waiting for its next derivation. Only the choices of wanted goals are handed out.

import ./chart { Way }
import ./score { Score, impossible }
import ./trace { Goal }

// A way to meet a goal, and which derivations of its first and second subgoals to use, by their
// indexes in those goals' rankings. A subgoal that the way doesn't have gets index 0.
pub data Choice { goal: Goal, way: Way, first_index: Size = 0, second_index: Size = 0 }

pub fn Choice.index(self, at: Size) -> Size {
  if at == 0 { @first_index } else { @second_index }
}

// A choice, and the least that it can score.
pub data Candidate { choice: Choice, bound: Score }

// A wanted goal, and the bound of its best candidate. Tickets that are out of date are skipped.
data Ticket { goal: Goal, bound: Score }

pub type Agenda {
  pub readonly root: Goal,
  ready: Map<Goal, Heap<Candidate>>,
  // By the goal that they're waiting for.
  waiting: Map<Goal, List<Choice>>,
  tickets: Heap<Ticket>,
}

pub fn Agenda.new(root: Goal) -> Agenda {
  claim result.is_valid() and result.root == root
  claim every other: Candidate { not result.is_ready(other) }
  claim every goal: Goal {
    result.waiting_for(goal).is_empty() and result.is_wanted(goal) == (goal == root)
  }

  Agenda { root, ready: Map(), waiting: Map(), tickets: Heap() }
}

pub fn Agenda.is_wanted(self, goal: Goal) -> Bool { goal == @root or @waiting.has(goal) }

pub fn Agenda.add(edit self, candidate: Candidate) {
  proved require @is_valid()
  claim @is_valid() and @waits_like(old self)
  claim every other: Candidate {
    @is_ready(other) == (other == candidate or (old self).is_ready(other))
  }

  claim @work() == (old self).work() + candidate.work()

  goal = candidate.choice.goal
  edit ready = @ready.get_or_insert(goal, Heap())
  is_best = not (ready.peek() is some(best) and best.bound <= candidate.bound)
  ready.push(candidate, (a, b) => a.bound < b.bound)
  if is_best { @issue_ticket(goal) }
}

pub fn Agenda.wait(edit self, choice: Choice, subgoal: Goal) {
  proved require @is_valid()
  claim @has_queued(old self, choice, subgoal)

  was_wanted = @is_wanted(subgoal)
  @waiting.get_or_insert(subgoal, []).push(choice)
  if not was_wanted { @issue_ticket(subgoal) }
}

// Removes and returns the choices that were waiting for a goal.
pub fn Agenda.release(edit self, goal: Goal) -> List<Choice> {
  proved require @is_valid()
  claim @has_released(old self, goal) and result == (old self).waiting_for(goal)

  @waiting.swap_remove(goal) else []
}

// Removes and returns the best candidate of any wanted goal.
pub fn Agenda.pop(edit self) -> Candidate? {
  proved require @is_valid()
  claim terminates
  claim @is_valid() and @waits_like(old self)
  claim if result is some(best) {
    (old self).is_ready(best)
      and @is_wanted(best.choice.goal)
      and @work() == (old self).work() - best.work()
  }

  claim every other: Candidate {
    result == other or @is_ready(other) == (old self).is_ready(other)
  }

  claim every other: Candidate {
    if (old self).is_ready(other) and @is_wanted(other.choice.goal) {
      result is some(best) and best.bound <= other.bound
    }
  }

  proof has_lower_tickets(self)
  while @tickets.pop((a, b) => a.bound < b.bound) is some(ticket) {
    invariant @is_valid() and @waits_like(old self) and @is_ready_like(old self)
    invariant @tickets_bound_all()
    decreases @tickets.size

    if @ticket_for(ticket.goal) != ticket {
      proof has_lower_tickets(self)
      continue
    }

    return @pop_from(ticket.goal)
  }

  none
}

fn Agenda.pop_from(edit self, goal: Goal) -> Candidate? {
  proved require @is_valid_but(goal) and @ready.has(goal) and @ready[goal].size > 0
  claim @is_valid() and @waits_like(old self)
  claim result is some(best)
    and best == (old @ready)[goal].items()[0]
    and @work() == (old self).work() - best.work()
  claim every other: Candidate {
    result == other or @is_ready(other) == (old self).is_ready(other)
  }

  best = @ready[goal].pop((a, b) => a.bound < b.bound)
  @issue_ticket(goal)
  best
}

fn Agenda.ticket_for(self, goal: Goal) -> Ticket? {
  if not @is_wanted(goal) { return none }
  Ticket { goal, bound: (try (try @ready.get(goal)).peek()).bound }
}

fn Agenda.issue_ticket(edit self, goal: Goal) {
  proved require @is_valid_but(goal)
  claim @is_valid() and @waits_like(old self) and @is_ready_like(old self)

  if @ticket_for(goal) is some(ticket) { @tickets.push(ticket, (a, b) => a.bound < b.bound) }
}

// The claims above are written in terms of these definitions.

pub spec fn Agenda.is_valid(self) -> Bool {
  opaque

  @is_valid_but(none)
}

// One goal may be owed a ticket.
spec fn Agenda.is_valid_but(self, owed: Goal?) -> Bool {
  is_heap(@tickets.items(), (a, b) => a.bound < b.bound) and every goal, ready in @ready {
    is_heap(ready.items(), (a, b) => a.bound < b.bound)
      and (every candidate in ready.items() { candidate.choice.goal == goal })
      and if owed != goal and @is_wanted(goal) and ready.size > 0 {
        @tickets.items().has(Ticket { goal, bound: ready.items()[0].bound })
      }
  }
}

pub spec fn Agenda.is_ready(self, candidate: Candidate) -> Bool {
  @ready.get(candidate.choice.goal) is some(ready) and ready.items().has(candidate)
}

pub spec fn Agenda.waiting_for(self, goal: Goal) -> [Choice] { @waiting.get(goal) else [] }

pub spec fn Agenda.is_ready_like(self, other: Agenda) -> Bool {
  @root == other.root and identical(@ready, other.ready)
}

pub spec fn Agenda.waits_like(self, other: Agenda) -> Bool {
  @root == other.root and identical(@waiting, other.waiting)
}

pub spec fn Agenda.has_queued(self, before: Agenda, choice: Choice, subgoal: Goal) -> Bool {
  @differs_only_at(before, subgoal)
    and @is_wanted(subgoal)
    and @waiting_for(subgoal) == before.waiting_for(subgoal) + [choice]
}

pub spec fn Agenda.has_released(self, before: Agenda, goal: Goal) -> Bool {
  @differs_only_at(before, goal)
    and @is_wanted(goal) == (goal == @root)
    and @waiting_for(goal).is_empty()
}

// Nothing has changed but the choices that wait for one goal.
spec fn Agenda.differs_only_at(self, before: Agenda, goal: Goal) -> Bool {
  @is_valid() and @is_ready_like(before) and every other: Goal {
    other == goal
      or (@waiting_for(other) == before.waiting_for(other)
        and @is_wanted(other) == before.is_wanted(other))
  }
}

spec fn Agenda.tickets_bound_all(self) -> Bool {
  every candidate: Candidate {
    if @is_ready(candidate) and @is_wanted(candidate.choice.goal) {
      @tickets.size > 0 and @tickets.items()[0].bound <= candidate.bound
    }
  }
}

proof fn has_lower_tickets(agenda: Agenda) {
  require agenda.is_valid()
  claim agenda.tickets_bound_all()
}

// Work is a number that shows that a search ends. It falls if a candidate's bound rises, or if the
// candidate gives way to its successors.
pub spec fn Agenda.work(self) -> Int {
  claim result >= 0

  @ready.values().sum(ready => work_in(ready))
}

spec fn work_in(ready: Heap<Candidate>) -> Int {
  claim result >= 0

  ready.items().sum(candidate => candidate.work())
}

pub spec fn Candidate.work(self) -> Int {
  claim result > 0

  @choice.work() - @bound.measure()
}

// It's in proportion to the pairs of indexes that can follow from the choice, counting its own.
pub spec fn Choice.work(self) -> Int {
  indexes = Size.largest() + 1  // An index is a Size, so there are this many.
  pairs = if @second_index == 0 {
    (indexes - @first_index) * indexes
  } else {
    indexes - @second_index
  }

  pairs * (impossible.measure() + 1)
}
