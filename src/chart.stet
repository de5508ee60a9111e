// The chart, which has the cheapest way to derive every stretch of the input from every row.

import ./grammar { Grammar }
import ./steps { Cost, Costs, Step, Token }

// A score ranks corrections by their cost, and then by their number of edits. It's the cost in
// these units, plus 1 for each edit.
internal const cost_unit: i128 = 1 << 60

// A grammar can call for any number of free insertions. The count stops here, which is more than
// any list can hold, so that it never carries over into the cost.
const countless: i128 = 1 << 58

// The score of what can't be done. It's over every limit, and the sum of two scores fits an i128.
const impossible: i128 = 1 << 124

pub type Score = i128 where 0 <= it <= impossible

internal fn has_countless_edits(score: Score) -> Bool { score % cost_unit >= countless }

pub data Problem {
  grammar: read Grammar,
  input: [Token],
  costs: read Costs,
  // The lowest score that's over the caller's limit.
  too_high: Score,
}

pub fn Problem.new(grammar: Grammar, input: [Token], costs: Costs, max_cost: Cost) -> Problem {
  Problem { grammar, input, costs, too_high: (i128(max_cost) + 1) * cost_unit }
}

fn Problem.score(self, step: Step) -> Score {
  if step is :keep(_) { return 0 }
  if step.is_allowed() { i128(@costs.of(step)) * cost_unit + 1 } else { impossible }
}

// How a row derives a stretch.
pub type Way =
  // The stretch is empty, so a token's row inserts its token, and the empty row does nothing.
  | from_empty
  // The stretch is one token, which a token's row keeps or replaces.
  | from_token
  // The token at one end is deleted, and the same row derives the rest.
  | delete_first
  | delete_last
  // A pair's left row derives this many tokens, and its right row the rest.
  | split(left_size: Size)
  // A name's row uses the rule with this index.
  | rule(index: Size)

// One row's best score and way for each stretch of one size, by where the stretch starts. If the
// row can't derive a stretch within the limit, the score is `too_high`, and the way means nothing.
pub data Line { scores: List<Score>, ways: List<Way> }

// A line for each row. A chart has a layer for each size of stretch, from 0 to the input's size.
// Laid out like this, every inner loop reads its scores in order.
pub type Layer = List<Line>

pub fn fill(problem: Problem) -> List<Layer> {
  deletions = problem.input.map(token => problem.score(:delete(token)))
  var layers = List<Layer>()
  for _ in 0..problem.input.size + 1 {
    var layer = Layer()
    for row in 0..problem.grammar.rows.size {
      layer.push(first_line(problem, deletions, layers, row))
    }

    settle(problem, layers, edit layer)
    layers.push(layer)
  }

  layers
}

// The step that makes a token of the input into one of this kind.
internal fn step_to(kind: Str, token: Token) -> Step {
  if token.kind == kind { :keep(token) } else { :replace(token, Token(kind)) }
}

// Tries one way on every stretch. A tie goes to the way that came first, which is what keeps the
// ways from forming a cycle.
fn Line.consider(edit self, way: Way, score_at: fn(Size) -> i128) {
  for start in 0..@scores.size {
    score = score_at(start)
    if score < @scores[start] {
      @scores[start] = score - max(score % cost_unit - countless, 0)
      @ways[start] = way
    }
  }
}

// A row's line in the next layer, by the ways that only need the shorter stretches.
fn first_line(problem: Problem, deletions: [Score], shorter: [Layer], row: Size) -> Line {
  size = shorter.size
  count = problem.input.size + 1 - size
  var line = Line {
    scores: List.filled(count, problem.too_high),
    ways: List.filled(count, Way.from_empty),
  }

  match problem.grammar.rows[row] {
    :nothing => {
      if size == 0 { line.consider(:from_empty, _ => 0) }
      try_deletions(deletions, shorter, row, edit line)
    }
    :token(kind) => {
      if size == 0 {
        line.consider(:from_empty, _ => problem.score(:insert(Token(kind))))
      }

      if size == 1 {
        line.consider(:from_token, start => problem.score(step_to(kind, problem.input[start])))
      }

      try_deletions(deletions, shorter, row, edit line)
    }
    :name(_, _) => {}
    // On a long input, the time goes here.
    :pair(left, right) => for left_size in 1..size {
      lefts = shorter[left_size][left].scores[..count]
      rights = shorter[size - left_size][right].scores[left_size..]
      line.consider(:split(left_size), start => lefts[start] + rights[start])
    }
  }

  line
}

// Only the rows without parts need these, since every token of the input falls to one of them.
fn try_deletions(deletions: [Score], shorter: [Layer], row: Size, edit line: Line) {
  size = shorter.size
  if size == 0 { return }
  rest = shorter[size - 1][row].scores[..]
  line.consider(:delete_last, start => rest[start] + deletions[start + size - 1])
  line.consider(:delete_first, start => deletions[start] + rest[start + 1])
}

// The remaining ways read other rows of the same layer, and those may depend on each other in a
// cycle. So whenever a row's scores fall, the rows that use it are tried again.
fn settle(problem: Problem, shorter: [Layer], edit layer: Layer) {
  var queue = Deque.of(List.filled_by(layer.size, row => Size(row)))
  var is_queued = List.filled(layer.size, true)
  while queue.pop_front() is some(row) {
    is_queued[row] = false
    line = improved_line(problem, shorter, layer, row)
    if line.scores == layer[row].scores { continue }
    layer[row] = line
    for user in problem.grammar.users[row] {
      if not is_queued[user] {
        is_queued[user] = true
        queue.push_back(user)
      }
    }
  }
}

// Tries the ways that hand the whole stretch to another row: a name's rules, and the splits that
// leave one side of a pair with no input.
fn improved_line(problem: Problem, shorter: [Layer], layer: Layer, row: Size) -> Line {
  size = shorter.size
  var line = copy layer[row]
  match problem.grammar.rows[row] {
    :nothing | :token(_) => {}
    :name(_, rules) => for rule in rules {
      bodies = layer[problem.grammar.body_rows[rule]].scores[..]
      line.consider(:rule(rule), start => bodies[start])
    }
    :pair(left, right) => {
      empty = if size == 0 { layer[..] } else { shorter[0][..] }
      line.consider(
        :split(size),
        start => layer[left].scores[start] + empty[right].scores[start + size],
      )
      line.consider(:split(0), start => empty[left].scores[start] + layer[right].scores[start])
    }
  }

  line
}
