// The chart, which has the cheapest way to derive every stretch of the input from every row.

part chart_cycle_proofs, chart_proofs, tidy

import ./grammar as grammars { Grammar, is_part }
import ./score as scores { Score, impossible, one_node }
import ./steps { Cost, Costs, Spellings, Step, Token, added_token }

pub type Problem {
  pub readonly given_grammar: read Grammar,
  // It's only there if the chart is to be tidy. See tidy.stet.
  tidy_grammar: Grammar? = none,
  pub readonly input: [Token],
  pub readonly costs: read Costs,
  pub readonly spellings: read Spellings,
  // The lowest score that's over the caller's limit.
  pub readonly too_high: Score,
}
  claim @too_high.edits == 0 and @too_high.nodes == 0
  claim if @tidy_grammar is some(tidy) { grammars.is_tidied_from(tidy, @given_grammar) }

pub fn Problem.new(
  grammar: Grammar,
  input: [Token],
  costs: Costs,
  max_cost: Cost,
  spellings: Spellings,
) -> Problem {
  Problem { given_grammar: grammar, input, costs, spellings, too_high: scores.just_over(max_cost) }
}

// The grammar whose rows the chart has.
pub fn Problem.grammar(self) -> read Grammar {
  if @tidy_grammar is some(tidy) { tidy } else { @given_grammar }
}

// Every step but a deletion adds a leaf to the tree.
internal fn Problem.score(self, step: Step) -> Score {
  if step is :keep(_) { return one_node }
  if not step.is_allowed() { return impossible }
  Score { cost: u64(@costs.of(step)), edits: 1, nodes: if step is :delete(_) { 0 } else { 1 } }
}

// How a row derives a stretch.
pub type Way =
  // The stretch is empty, so a token's row inserts its token, and the empty row does nothing.
  | from_empty
  // The stretch is one token, which a token's row keeps or replaces.
  | from_token
  // The token at one end is deleted, and the same row derives the rest.
  | delete_first
  | delete_last
  // A pair's left row derives this many tokens, and its right row the rest.
  | split(left_size: Size)
  // A name's row uses the rule with this index.
  | rule(index: Size)

// One row's best score and way for each stretch of one size, by where the stretch starts. If the
// row can't derive a stretch within the limit, the score is `too_high`, and the way means nothing.
pub data Line {
  scores: List<Score>,
  ways: List<Way>,
  // When each score last fell, as its layer was settled.
  turns: ProofOnly<List<Turn>> = proof_only([]),
} where scores.size == ways.size

// A line for each row. A chart has a layer for each size of stretch, from 0 to the input's size.
// Laid out like this, every inner loop reads its scores in order.
pub type Layer = List<Line>

pub fn fill(problem: Problem) -> List<Layer> {
  claim terminates
  claim is_filled(problem, result) and have_no_cycle(problem, result)

  deletions = problem.input.map(token => problem.score(:delete(token)))
  var layers = List<Layer>()
  for size in 0..problem.input.size + 1 {
    invariant layers.size == size and are_final(problem, layers)

    var layer = Layer()
    for row in 0..problem.grammar().rows.size {
      layer.push(first_line(problem, deletions, layers, row))
    }

    settle(problem, layers, edit layer)
    layers.push(layer)
  }

  layers
}

internal fn Problem.insertion(self, kind: Str) -> Step { :insert(added_token(@spellings, kind)) }

// The step that makes a token of the input into one of this kind.
internal fn Problem.step_to(self, kind: Str, token: Token) -> Step {
  if token.kind == kind { :keep(token) } else { :replace(token, added_token(@spellings, kind)) }
}

// Tries one way on every stretch. A tie goes to the way that came first, which is what keeps the
// ways from forming a cycle.
fn Line.consider(edit self, way: Way, score_at: fn(Size) -> Score) {
  claim @scores.size == old @scores.size
  claim every start in 0..@scores.size {
    has_considered(old self, self, start, way, score_at(start))
  }

  for start in 0..@scores.size {
    score = score_at(start)
    if score < @scores[start] {
      @scores[start] = score
      @ways[start] = way
    }
  }
}

// The same for a split. Few are any better, so it pays to rule the others out first.
fn Line.consider_split(edit self, left_size: Size, lefts: [Score], rights: [Score]) {
  proved require lefts.size == @scores.size and rights.size == @scores.size
  claim @scores.size == old @scores.size
  claim every start in 0..@scores.size {
    has_considered(old self, self, start, :split(left_size), lefts[start].plus(rights[start]))
  }

  for start in 0..@scores.size {
    if not @scores[start].may_lose_to(lefts[start], rights[start]) { continue }
    score = lefts[start].plus(rights[start])
    if score < @scores[start] {
      @scores[start] = score
      @ways[start] = :split(left_size)
    }
  }
}

// A row's line in the next layer, by the ways that only need the shorter stretches.
fn first_line(problem: Problem, deletions: [Score], shorter: [Layer], row: Size) -> Line {
  proved require are_deletions(problem, deletions) and row < problem.grammar().rows.size
  proved require shorter.size <= problem.input.size and have_shape(problem, shorter)
  claim is_first_line(problem, shorter, row, result)

  size = shorter.size
  count = problem.input.size + 1 - size
  var line = Line {
    scores: List.filled(count, problem.too_high),
    ways: List.filled(count, Way.from_empty),
  }

  match problem.grammar().rows[row] {
    :nothing => {
      if size == 0 { line.consider(:from_empty, _ => Score {}) }
      try_deletions(problem, deletions, shorter, row, edit line)
    }
    :token(kind) => {
      if size == 0 {
        line.consider(:from_empty, _ => problem.score(problem.insertion(kind)))
      }

      if size == 1 {
        line.consider(
          :from_token,
          start => problem.score(problem.step_to(kind, problem.input[start])),
        )
      }

      try_deletions(problem, deletions, shorter, row, edit line)
    }
    :name(_, _) => try_delete_last(problem, deletions, shorter, row, edit line)
    // On a long input, the time goes here.
    :pair(left, right) => for left_size in 1..size {
      invariant every start in 0..count {
        line.scores[start] <= problem.too_high and every tried: Size {
          if tried < left_size {
            line.scores[start] <= earlier_offer(problem, shorter, row, start, :split(tried))
          }
        }
      }

      lefts = shorter[left_size][left].scores[..count]
      rights = shorter[size - left_size][right].scores[left_size..]
      line.consider_split(left_size, lefts, rights)
    }
  }

  line
}

// A row without parts may delete the token at either end, as far as tidy.stet allows.
inline fn try_deletions(
  problem: Problem,
  deletions: [Score],
  shorter: [Layer],
  row: Size,
  edit line: Line,
) {
  try_delete_last(problem, deletions, shorter, row, edit line)
  size = shorter.size
  if size == 0 { return }
  rest = shorter[size - 1][row].scores[..]
  is_tidy = problem.is_tidy()
  line.consider(:delete_first, start => {
    // Only a tidy chart needs this slow test, and most of its stretches are over the limit anyway.
    score = deletions[start].plus(rest[start + 1])
    if not is_tidy or score >= problem.too_high or problem.may_delete_first(row, start, size) {
      score
    } else {
      impossible
    }
  })
}

inline fn try_delete_last(
  problem: Problem,
  deletions: [Score],
  shorter: [Layer],
  row: Size,
  edit line: Line,
) {
  size = shorter.size
  if size == 0 or not problem.may_delete_last(row) { return }
  rest = shorter[size - 1][row].scores[..]
  line.consider(:delete_last, start => rest[start].plus(deletions[start + size - 1]))
}

// The remaining ways read other rows of the same layer, and those may depend on each other in a
// cycle. So whenever a row's scores fall, the rows that use it are tried again. Starting
// with the parts makes that rare.
fn settle(problem: Problem, shorter: [Layer], edit layer: Layer) {
  proved require shorter.size <= problem.input.size and have_shape(problem, shorter)
  proved require layer.size == problem.grammar().rows.size
  proved require every row, line in layer { is_first_line(problem, shorter, row, line) }
  claim is_final(problem, shorter, layer) and has_no_cycle(problem, shorter.size, layer)

  spec var turn = 0
  var queue = Deque.of(problem.grammar().order)
  var is_queued = List.filled(layer.size, true)
  while queue.pop_front() is some(row) {
    invariant has_shape(problem, shorter.size, layer) and is_queued.size == layer.size
    invariant every each, line in layer { beats_earlier(problem, shorter, each, line) }
    invariant every each, line in layer { is_backed(problem, shorter, layer, each, line) }
    invariant every each, line in layer {
      is_queued[each] or beats_same(problem, shorter, layer, each, line)
    }

    invariant are_queued(queue, is_queued)
    invariant has_no_cycle(problem, shorter.size, layer) and are_set_by(layer, turn)
    decreases (layer.sum(each => sum_of(each)), queue.size)

    is_queued[row] = false
    var line = improved_line(problem, shorter, layer, row)
    if line.scores == layer[row].scores { continue }
    spec before = layer
    proof has_lower_sum(line.scores, layer[row].scores)
    spec turn += 1
    line.turns = proof_only(turns_after(layer[row], line, turn))
    layer[row] = line
    proof makes_no_cycle(problem, shorter, before, layer, row, turn)
    enqueue(problem.grammar().users[row], edit queue, edit is_queued)
    prove every each in 0..layer.size { is_backed(problem, shorter, layer, each, layer[each]) } by {
      stays_backed(problem, shorter, before, layer, each, layer[each])
    }

    prove every each in 0..layer.size {
      is_queued[each] or beats_same(problem, shorter, layer, each, layer[each])
    } by {
      // A row that isn't queued isn't made from the one that changed.
      if not is_queued[each] {
        prove not is_part(row, problem.grammar().rows[each], problem.grammar().body_rows)
        prove beats_same(problem, shorter, before, each, layer[each])
        still_beats(problem, shorter, before, layer, row, each, layer[each])
      }
    }
  }
}

fn enqueue(rows: [Size], edit queue: Deque<Size>, edit is_queued: [Bool]) {
  proved require are_queued(queue, is_queued) and every row in rows { row < is_queued.size }
  claim are_queued(queue, is_queued)
  claim every row in rows { row < is_queued.size and is_queued[row] }
  claim every row in 0..is_queued.size {
    if (old is_queued)[row] { is_queued[row] }
  }

  for row in rows {
    if not is_queued[row] {
      is_queued[row] = true
      queue.push_back(row)
    }
  }
}

// Tries the ways that hand the whole stretch to another row: a name's rules, and the splits that
// leave one side of a pair with no input.
fn improved_line(problem: Problem, shorter: [Layer], layer: Layer, row: Size) -> Line {
  proved require shorter.size <= problem.input.size and have_shape(problem, shorter)
  proved require has_shape(problem, shorter.size, layer) and row < layer.size
  proved require is_backed(problem, shorter, layer, row, layer[row])
  claim is_no_higher(result, layer[row]) and keeps_ties(result, layer[row])
  claim is_backed(problem, shorter, layer, row, result)
  claim beats_same(problem, shorter, layer, row, result)

  (grammar, size) = (problem.grammar(), shorter.size)
  var line = copy layer[row]
  match grammar.rows[row] {
    :nothing | :token(_) => {}
    :name(_, rules) => for at, rule in rules {
      invariant every start in 0..line.scores.size {
        every tried in 0..at {
          line.scores[start] <= same_offer(problem, shorter, layer, row, start, :rule(rules[tried]))
        }
      }

      if not problem.may_use(row, rule) { continue }
      bodies = layer[grammar.body_rows[rule]].scores[..]
      line.consider(:rule(rule), start => bodies[start].plus(one_node))
    }
    :pair(left, right) => {
      empty = if size == 0 { layer[..] } else { shorter[0][..] }
      line.consider(
        :split(size),
        start => layer[left].scores[start].plus(empty[right].scores[start + size]),
      )
      line.consider(:split(0), start => empty[left].scores[start].plus(layer[right].scores[start]))
    }
  }

  line
}
