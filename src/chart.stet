// The chart, which has the cheapest way to derive every stretch of the input from every row.

import ./grammar { Grammar }
import ./steps { Cost, Costs, Step, Token }

// A score ranks corrections by their cost, and then by their number of edits. It's the cost in
// these units, plus 1 for each edit.
internal const cost_unit: i128 = 1 << 60

// A grammar can call for any number of free insertions. The count stops here, which is more than
// any list can hold, so that it never carries over into the cost.
const countless: i128 = 1 << 58

// The score of what can't be done. It's over every limit, and the sum of two scores fits an i128.
const impossible: i128 = 1 << 124

pub type Score = i128 where 0 <= it <= impossible

internal fn has_countless_edits(score: Score) -> Bool { score % cost_unit >= countless }

pub data Problem {
  grammar: read Grammar,
  input: [Token],
  costs: read Costs,
  // The lowest score that's over the caller's limit.
  too_high: Score,
}

pub fn Problem.new(grammar: Grammar, input: [Token], costs: Costs, max_cost: Cost) -> Problem {
  Problem { grammar, input, costs, too_high: (i128(max_cost) + 1) * cost_unit }
}

fn Problem.score(self, step: Step) -> Score {
  if step is :keep(_) { return 0 }
  if step.is_allowed() { i128(@costs.of(step)) * cost_unit + 1 } else { impossible }
}

// How a row derives a stretch.
pub type Way =
  // The stretch is empty, so a token's row inserts its token, and the empty row does nothing.
  | from_empty
  // The stretch is one token, which a token's row keeps or replaces.
  | from_token
  // The token at one end is deleted, and the same row derives the rest.
  | delete_first
  | delete_last
  // A pair's left row derives this many tokens, and its right row the rest.
  | split(left_size: Size)
  // A name's row uses the rule with this index.
  | rule(index: Size)

// Each row's best score and way for one stretch. If a row can't derive the stretch within the
// limit, its score is `too_high`, and its way means nothing.
pub data Cell { scores: List<Score>, ways: List<Way> }

// The cells for the stretches of one size, by where they start. A chart has a layer for each size.
pub type Layer = List<Cell>

pub fn fill(problem: Problem) -> List<Layer> {
  var layers = List<Layer>()
  for size in 0..problem.input.size + 1 {
    var layer = Layer()
    for start in 0..problem.input.size + 1 - size {
      layer.push(fill_cell(Stretch { problem, shorter: layers, start }))
    }

    layers.push(layer)
  }

  layers
}

// The step that makes a token of the input into one of this kind.
internal fn step_to(kind: Str, token: Token) -> Step {
  if token.kind == kind { :keep(token) } else { :replace(token, Token(kind)) }
}

// A stretch of the input, with the layers for all the shorter ones.
type Stretch { problem: read Problem, shorter: [Layer], start: Size }

fn Stretch.size(self) -> Size { @shorter.size }

fn fill_cell(stretch: Stretch) -> Cell {
  row_count = stretch.problem.grammar.rows.size
  var cell = Cell {
    scores: List.filled(row_count, stretch.problem.too_high),
    ways: List.filled(row_count, Way.from_empty),
  }

  try_edits(stretch, edit cell)
  try_splits(stretch, edit cell)
  settle(stretch, edit cell)
  cell
}

// A tie goes to the way that came first. That's what keeps the ways from forming a cycle.
fn Cell.consider(edit self, row: Size, score: i128, way: Way) {
  if score < @scores[row] {
    @scores[row] = score - max(score % cost_unit - countless, 0)
    @ways[row] = way
  }
}

// Every edit is made by a row without parts: a token's row, or the empty one.
fn try_edits(stretch: Stretch, edit cell: Cell) {
  Stretch { problem, shorter, start } = stretch
  size = stretch.size()
  for row, shape in problem.grammar.rows {
    if shape is :nothing and size == 0 { cell.consider(row, 0, :from_empty) }
    :token(kind) = shape else continue
    if size == 0 {
      cell.consider(row, problem.score(:insert(Token(kind))), :from_empty)
    }

    if size == 1 {
      cell.consider(row, problem.score(step_to(kind, problem.input[start])), :from_token)
    }
  }

  if size == 0 { return }
  first = problem.score(:delete(problem.input[start]))
  last = problem.score(:delete(problem.input[start + size - 1]))
  for row, shape in problem.grammar.rows {
    if shape is :nothing | :token(_) {
      cell.consider(row, shorter[size - 1][start].scores[row] + last, :delete_last)
      cell.consider(row, first + shorter[size - 1][start + 1].scores[row], :delete_first)
    }
  }
}

// Tries each split that leaves some input on both sides. On a long input, the time goes here.
fn try_splits(stretch: Stretch, edit cell: Cell) {
  Stretch { problem, shorter, start } = stretch
  size = stretch.size()
  for left_size in 1..size {
    lefts = shorter[left_size][start].scores[..]
    rights = shorter[size - left_size][start + left_size].scores[..]
    for row, shape in problem.grammar.rows {
      if shape is :pair(left, right) {
        cell.consider(row, lefts[left] + rights[right], :split(left_size))
      }
    }
  }
}

// The remaining ways read other rows of the same cell, and those may depend on each other in a
// cycle. So whenever a row's score falls, the rows that use it are tried again.
fn settle(stretch: Stretch, edit cell: Cell) {
  grammar = stretch.problem.grammar
  var queue = Deque.of(List.filled_by(grammar.rows.size, row => Size(row)))
  var is_queued = List.filled(grammar.rows.size, true)
  while queue.pop_front() is some(row) {
    is_queued[row] = false
    earlier = cell.scores[row]
    try_same_stretch(stretch, edit cell, row)
    if cell.scores[row] == earlier { continue }
    for user in grammar.users[row] {
      if not is_queued[user] {
        is_queued[user] = true
        queue.push_back(user)
      }
    }
  }
}

// Tries the ways that hand the whole stretch to another row: a name's rules, and the splits that
// leave one side of a pair with no input.
fn try_same_stretch(stretch: Stretch, edit cell: Cell, row: Size) {
  Stretch { problem, shorter, start } = stretch
  size = stretch.size()
  match problem.grammar.rows[row] {
    :nothing | :token(_) => {}
    :name(_, rules) => for rule in rules {
      cell.consider(row, cell.scores[problem.grammar.body_rows[rule]], :rule(rule))
    }
    :pair(left, right) if size == 0 =>
      cell.consider(row, cell.scores[left] + cell.scores[right], :split(0))
    :pair(left, right) => {
      cell.consider(row, cell.scores[left] + shorter[0][start + size].scores[right], :split(size))
      cell.consider(row, shorter[0][start].scores[left] + cell.scores[right], :split(0))
    }
  }
}
