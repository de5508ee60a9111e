// One reading can have a vast number of derivations that are as good as each other, and a search
// has to go through them all to learn that they bring nothing new. A tidy chart leaves nearly all
// of them out, but keeps a best one for each reading.
//
// In a tidy derivation, tokens are deleted as late as they can be. So a run of deletions is either
// at the end of the input, or comes just before a token that's kept or replaced, and which none of
// the deleted ones could stand in for.
//
// Its operators also group to the left, since `1 + (2 + 3)` has as many nodes as `(1 + 2) + 3`. So
// the operand at the end of a right-recursive rule never uses a left-recursive one.

part of chart

// The same problem, for a tidy chart.
pub fn Problem.tidied(self) -> Problem {
  Problem { ..self, tidy_grammar: grammars.tidied(@given_grammar) }
}

pub fn Problem.is_tidy(self) -> Bool { @tidy_grammar is not none }

// Whether a derivation may use one of the ways that a row has for a stretch.
internal fn Problem.allows(self, row: Size, start: Size, size: Size, way: Way) -> Bool {
  proved require row < @grammar().rows.size and start + size <= @input.size

  match way {
    :from_empty | :from_token | :split(_) => true
    :rule(rule) => @may_use(row, rule)
    :delete_first => @may_delete_first(row, start, size)
    :delete_last => @may_delete_last(row)
  }
}

fn Problem.may_use(self, row: Size, rule: Size) -> Bool {
  proved require row < @grammar().rows.size

  not (@is_tidy() and @grammar().roles[row] == :operand and @grammar().left_recursive.has(rule))
}

// In an ordinary chart, only the rows without parts delete, since every token of the input falls to
// one of them. In a tidy chart, those leave a deletion to whatever comes next. Nothing comes after
// the end of the input, so the row for the whole of it deletes the tokens there.
internal fn Problem.may_delete_last(self, row: Size) -> Bool {
  proved require row < @grammar().rows.size

  match @grammar().rows[row] {
    :nothing | :token(_) => not @is_tidy()
    :name(_, _) => @grammar().roles[row] == :whole
    :pair(_, _) => false
  }
}

fn Problem.may_delete_first(self, row: Size, start: Size, size: Size) -> Bool {
  require row < @grammar().rows.size and start + size <= @input.size

  if not @is_tidy() { return true }
  :token(kind) = @grammar().rows[row] else return false
  size > 1 and not @can_stand_in(kind, @input[start], @input[start + size - 1])
}

// The earlier token makes the same token of this kind as the later one, and it's at least as good
// to delete the later one.
internal fn Problem.can_stand_in(self, kind: Str, earlier: Token, later: Token) -> Bool {
  (early, late) = (@step_to(kind, earlier), @step_to(kind, later))
  early.made() == late.made()
    and @score(early).plus(@score(:delete(later))) <= @score(:delete(earlier)).plus(@score(late))
}
