// Finds the stretches of an input that repeat an earlier one.

import ./steps { Token }

// For each size of stretch, and then each start, where those same tokens first appear.
pub fn first_starts(input: [Token]) -> List<List<Size>> {
  var table: List<List<Size>> = [List.filled(input.size + 1, 0)]
  for size in 1..input.size + 1 {
    // A stretch is known by its last token, and by where the rest of it first appears.
    var firsts = Map<(Size, Token), Size>(), line = List<Size>()
    for start in 0..input.size + 1 - size {
      line.push(firsts.get_or_insert((table[size - 1][start], input[start + size - 1]), start))
    }

    table.push(line)
  }

  table
}
