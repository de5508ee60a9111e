// Finds the stretches of an input that repeat an earlier one.

import ./steps { Token }

// For each size of stretch, and then each start, where those same tokens first appear.
pub fn first_starts(input: [Token]) -> List<List<Size>> {
  claim result.size == input.size + 1 and are_lines(input, result)

  var table: List<List<Size>> = [List.filled(input.size + 1, 0)]
  for size in 1..input.size + 1 {
    invariant table.size == size and are_lines(input, table)

    // A stretch is known by its last token, and by where the rest of it first appears.
    var firsts = Map<(Size, Token), Size>(), line = List<Size>()
    for start in 0..input.size + 1 - size {
      invariant line.size == start and are_repeats(input, size, line)
      invariant every key, first in firsts {
        first + size <= input.size and key == (table[size - 1][first], input[first + size - 1])
      }

      line.push(firsts.get_or_insert((table[size - 1][start], input[start + size - 1]), start))
    }

    table.push(line)
  }

  table
}

pub spec fn are_lines(input: [Token], table: [List<Size>]) -> Bool {
  every size, line in table {
    are_repeats(input, size, line) and line.size == input.size + 1 - size
  }
}

spec fn are_repeats(input: [Token], size: Int, firsts: [Size]) -> Bool {
  every start, first in firsts { is_repeat(input, size, start, first) }
}

pub spec fn is_repeat(input: [Token], size: Int, start: Int, other: Int) -> Bool {
  0 <= size
    and 0 <= min(start, other)
    and max(start, other) + size <= input.size
    and input[start..start + size] == input[other..other + size]
}
