// Why the ways in a filled chart never go round in a circle, though a grammar's rules may. A way
// that hands its whole stretch to another row leads to a lower score, or else to an equal one that
// was set on an earlier turn.

part of chart

pub spec data Turn { count: Int }

spec fn turn_at(line: Line, start: Int) -> Int {
  claim result >= 0

  if line.turns.get(start) is some(turn) { max(turn.count, 0) } else { 0 }
}

internal spec fn turn_in(layer: [Line], row: Int, start: Int) -> Int {
  claim result >= 0

  if layer.get(row) is some(line) { turn_at(line, start) } else { 0 }
}

// Whether a row's way hands the whole of a stretch of this size to the part.
internal spec fn hands_over(problem: Problem, size: Int, row: Int, way: Way, part: Int) -> Bool {
  shape = problem.grammar().rows.get(row) else return false
  match (shape, way) {
    (:name(_, _), :rule(rule)) =>
      rule < problem.grammar().body_rows.size and problem.grammar().body_rows[rule] == part
    (:pair(left, right), :split(left_size)) =>
      (left_size == size and part == left) or (left_size == 0 and part == right)
    else => false
  }
}

internal spec fn comes_before(layer: [Line], part: Int, row: Int, start: Int) -> Bool {
  (score_in(layer, part, start), turn_in(layer, part, start))
    < (score_in(layer, row, start), turn_in(layer, row, start))
}

internal spec fn has_no_cycle(problem: Problem, size: Int, layer: [Line]) -> Bool {
  every row, line in layer {
    every start in 0..line.scores.size {
      every part: Size {
        if line.scores[start] < problem.too_high
            and hands_over(problem, size, row, line.ways[start], part) {
          comes_before(layer, part, row, start)
        }
      }
    }
  }
}

pub spec fn have_no_cycle(problem: Problem, layers: [Layer]) -> Bool {
  every size, layer in layers { has_no_cycle(problem, size, layer) }
}

spec fn are_set_by(layer: [Line], turn: Int) -> Bool {
  turn >= 0 and every line in layer {
    every start in 0..line.scores.size { turn_at(line, start) <= turn }
  }
}

// A way only changes when its score falls.
spec fn keeps_ties(line: Line, other: Line) -> Bool {
  line.scores.size == other.scores.size and every start in 0..line.scores.size {
    if line.scores[start] == other.scores[start] { line.ways[start] == other.ways[start] }
  }
}

spec fn turns_after(before: Line, after: Line, turn: Int) -> [Turn] {
  range_list(0, min(before.scores.size, after.scores.size)).map(start => Turn {
    count: if after.scores[start] == before.scores[start] { turn_at(before, start) } else { turn },
  })
}

proof fn makes_no_cycle(
  problem: Problem,
  shorter: [Layer],
  before: [Line],
  after: [Line],
  changed: Int,
  turn: Int,
) {
  require has_shape(problem, shorter.size, before),
    before.size == after.size,
    0 <= changed < before.size
  require every each in 0..before.size { each == changed or after[each] == before[each] }
  require is_no_higher(after[changed], before[changed]), keeps_ties(after[changed], before[changed])
  require is_backed(problem, shorter, before, changed, after[changed])
  require after[changed].turns == turns_after(before[changed], after[changed], turn)
  require has_no_cycle(problem, shorter.size, before), are_set_by(before, turn - 1)
  claim has_no_cycle(problem, shorter.size, after) and are_set_by(after, turn)
}
