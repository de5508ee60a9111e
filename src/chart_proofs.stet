// What a filled chart holds. Each way offers a row a score, worked out from other entries of the
// chart. In a filled chart, no way offers less than the row's score, and the row's own way offers
// no more.

part of chart

internal spec fn score_in(layer: [Line], row: Int, start: Int) -> Score {
  if layer.get(row) is some(line) and line.scores.get(start) is some(score) {
    score
  } else {
    impossible
  }
}

internal spec fn deletion_at(problem: Problem, at: Int) -> Score {
  if problem.input.get(at) is some(token) { problem.score(:delete(token)) } else { impossible }
}

internal spec fn is_allowed(problem: Problem, row: Int, start: Int, size: Int, way: Way) -> Bool {
  0 <= row < problem.grammar().rows.size
    and 0 <= min(start, size)
    and start + size <= problem.input.size
    and problem.allows(row, start, size, way)
}

// What a way offers for a stretch of size `shorter.size`, if it only reads shorter stretches.
internal spec fn earlier_offer(
  problem: Problem,
  shorter: [Layer],
  row: Int,
  start: Int,
  way: Way,
) -> Score {
  size = shorter.size
  shape = problem.grammar().rows.get(row) else return impossible
  match (shape, way) {
    (:nothing, :from_empty) if size == 0 => Score {}
    (:token(kind), :from_empty) if size == 0 => problem.score(problem.insertion(kind))
    (:token(kind), :from_token) if size == 1 and 0 <= start < problem.input.size =>
      problem.score(problem.step_to(kind, problem.input[start]))
    (:nothing | :token(_), :delete_first)
      if size > 0 and is_allowed(problem, row, start, size, way) =>
        deletion_at(problem, start).plus(score_in(shorter[size - 1], row, start + 1))
    (:nothing | :token(_), :delete_last)
      if size > 0 and is_allowed(problem, row, start, size, way) =>
        score_in(shorter[size - 1], row, start).plus(deletion_at(problem, start + size - 1))
    (:name(_, _), :delete_last) if size > 0 and problem.grammar().roles.get(row) == :whole =>
      score_in(shorter[size - 1], row, start).plus(deletion_at(problem, start + size - 1))
    (:pair(left, right), :split(left_size)) if 0 < left_size < size => score_in(
      shorter[left_size],
      left,
      start,
    ).plus(score_in(shorter[size - left_size], right, start + left_size))
    else => impossible
  }
}

// What a way offers, if it hands the whole stretch to a row of the same layer.
internal spec fn same_offer(
  problem: Problem,
  shorter: [Layer],
  layer: [Line],
  row: Int,
  start: Int,
  way: Way,
) -> Score {
  size = shorter.size
  empty = if size == 0 { layer } else { shorter[0] }
  shape = problem.grammar().rows.get(row) else return impossible
  match (shape, way) {
    (:name(_, rules), :rule(rule))
      if rules.has(rule)
        and rule < problem.grammar().body_rows.size
        and is_allowed(problem, row, start, size, way) =>
          score_in(layer, problem.grammar().body_rows[rule], start).plus(one_node)
    (:pair(left, right), :split(left_size)) if left_size == size =>
      score_in(layer, left, start).plus(score_in(empty, right, start + size))
    (:pair(left, right), :split(0)) =>
      score_in(empty, left, start).plus(score_in(layer, right, start))
    else => impossible
  }
}

internal spec fn beats_earlier(problem: Problem, shorter: [Layer], row: Int, line: Line) -> Bool {
  every start in 0..line.scores.size {
    line.scores[start] <= problem.too_high and every way: Way {
      line.scores[start] <= earlier_offer(problem, shorter, row, start, way)
    }
  }
}

internal spec fn beats_same(
  problem: Problem,
  shorter: [Layer],
  layer: [Line],
  row: Int,
  line: Line,
) -> Bool {
  every start in 0..line.scores.size {
    every way: Way {
      line.scores[start] <= same_offer(problem, shorter, layer, row, start, way)
    }
  }
}

spec fn is_backed_earlier(problem: Problem, shorter: [Layer], row: Int, line: Line) -> Bool {
  every start in 0..line.scores.size {
    if line.scores[start] < problem.too_high {
      earlier_offer(problem, shorter, row, start, line.ways[start]) <= line.scores[start]
    }
  }
}

internal spec fn is_backed(
  problem: Problem,
  shorter: [Layer],
  layer: [Line],
  row: Int,
  line: Line,
) -> Bool {
  every start in 0..line.scores.size {
    if line.scores[start] < problem.too_high {
      earlier_offer(problem, shorter, row, start, line.ways[start]) <= line.scores[start]
        or same_offer(problem, shorter, layer, row, start, line.ways[start]) <= line.scores[start]
    }
  }
}

spec fn is_first_line(problem: Problem, shorter: [Layer], row: Int, line: Line) -> Bool {
  line.scores.size == problem.input.size + 1 - shorter.size
    and beats_earlier(problem, shorter, row, line)
    and is_backed_earlier(problem, shorter, row, line)
    and line.turns.is_empty()
}

internal spec fn has_shape(problem: Problem, size: Int, layer: [Line]) -> Bool {
  layer.size == problem.grammar().rows.size
    and every line in layer { line.scores.size == problem.input.size + 1 - size }
}

internal spec fn have_shape(problem: Problem, layers: [Layer]) -> Bool {
  every size, layer in layers { has_shape(problem, size, layer) }
}

internal spec fn is_final(problem: Problem, shorter: [Layer], layer: [Line]) -> Bool {
  has_shape(problem, shorter.size, layer) and every row, line in layer {
    beats_earlier(problem, shorter, row, line)
      and beats_same(problem, shorter, layer, row, line)
      and is_backed(problem, shorter, layer, row, line)
  }
}

internal spec fn are_final(problem: Problem, layers: [Layer]) -> Bool {
  have_shape(problem, layers)
    and every size, layer in layers { is_final(problem, layers[..size], layer) }
}

pub spec fn is_filled(problem: Problem, layers: [Layer]) -> Bool {
  layers.size == problem.input.size + 1 and are_final(problem, layers)
}

spec fn are_deletions(problem: Problem, deletions: [Score]) -> Bool {
  deletions.size == problem.input.size
    and every at, score in deletions { score == deletion_at(problem, at) }
}

spec fn is_same_at(before: Line, after: Line, start: Int) -> Bool {
  0 <= start < min(before.scores.size, after.scores.size)
    and after.scores[start] == before.scores[start]
    and after.ways[start] == before.ways[start]
}

spec fn has_considered(before: Line, after: Line, start: Int, way: Way, score: Score) -> Bool {
  if not 0 <= start < min(before.scores.size, after.scores.size) { return false }
  now = after.scores[start]
  now <= before.scores[start]
    and now <= score
    and (is_same_at(before, after, start)
      or (after.ways[start] == way and now < before.scores[start] and now == score))
}

spec fn is_no_higher(line: Line, other: Line) -> Bool {
  line.scores.size == other.scores.size
    and every start in 0..line.scores.size { line.scores[start] <= other.scores[start] }
}

spec fn are_queued(queue: Deque<Size>, is_queued: [Bool]) -> Bool {
  (every row in queue.items() { row < is_queued.size }) and every row: Size {
    if row < is_queued.size and is_queued[row] { queue.items().has(row) }
  }
}

// When other scores fall, a way offers no more than it did.
proof fn stays_backed(
  problem: Problem,
  shorter: [Layer],
  before: [Line],
  after: [Line],
  row: Int,
  line: Line,
) {
  require before.size == after.size,
    every each, old_line in before { is_no_higher(after[each], old_line) }
  require is_backed(problem, shorter, before, row, line)
  claim is_backed(problem, shorter, after, row, line)
}

// A change to one row only matters to the rows that are made from it.
proof fn still_beats(
  problem: Problem,
  shorter: [Layer],
  before: [Line],
  after: [Line],
  changed: Int,
  row: Int,
  line: Line,
) {
  require before.size == after.size, 0 <= row < problem.grammar().rows.size
  require every each in 0..before.size { each == changed or after[each] == before[each] }
  require beats_same(problem, shorter, before, row, line)
  require not is_part(changed, problem.grammar().rows[row], problem.grammar().body_rows)
  claim beats_same(problem, shorter, after, row, line)
}

// The chart's score for the whole input.
pub spec fn best_score(problem: Problem, layers: [Layer]) -> Score {
  score_in(layers.get(problem.input.size) else [], problem.grammar().start_row, 0)
}

spec fn sum_of(line: Line) -> Int {
  claim result >= 0

  line.scores.sum(score => score.measure())
}

proof fn has_lower_sum(scores: [Score], others: [Score]) {
  require scores.size == others.size, every at, score in scores { score <= others[at] }
  claim scores == others
    or scores.sum(score => score.measure()) < others.sum(score => score.measure())

  if scores.size > 0 {
    has_lower_sum(scores[..scores.size - 1], others[..others.size - 1])
  }
}
