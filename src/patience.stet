// How long a search of the first chart may go on, before it's worth filling a tidy one.
//
// Most searches take far less time than their chart did, and a second chart would double the wait.
// So a search gets about as long as that would take. A list's count plays no part, since raising it
// mustn't change where the search starts again, which could reorder ties.

import ./agenda { Candidate }
import ./chart { Problem }

// Effort is counted in the choices that a search weighs, each of which takes about 0.2 microseconds
// and 100 bytes. A goal's heap and ranking take as much as this many.
pub const goal_effort = 16

// About this many words of two readings can be compared in the time that it takes to weigh a
// choice.
const words_per_choice = 128

// Readings that are the same are compared word by word.
pub fn comparing_effort(candidate: Candidate) -> Int {
  Int(min(candidate.bound.nodes, u64(candidate.choice.goal.size))) / words_per_choice
}

pub data Patience {
  effort: Int,
  // It's added for each step of a suggestion that's listed, so a long list needn't start again.
  per_step: Int = 0,
}

const least_effort = 400_000

// However long the chart took, a search shouldn't use much more than 500 MB.
const most_effort = 4_500_000

// The chart tries about this many splits in the time that it takes to weigh a choice.
const splits_per_choice = 50

pub fn Patience.new(problem: Problem) -> Patience {
  (size, pairs) = (problem.input.size, problem.grammar().rows.count(row => row is :pair(_, _)))
  splits = size.saturating_mul(size).saturating_mul(size).saturating_mul(pairs) / 6
  Patience { effort: min(least_effort + splits / splits_per_choice, most_effort), per_step: 50 }
}

pub fn Patience.after(self, steps: Size) -> Patience {
  Patience { ..self, effort: @effort.saturating_add(@per_step.saturating_mul(steps)) }
}
