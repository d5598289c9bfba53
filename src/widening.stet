// Chooses the extra lines to examine after an error.
import ./inventory { Inventory }

const extra_lines_per_error = 3

// Returns the indexes of the largest lines that are similar to the one at `cause` and aren't picked
// yet. Of two equal lines, the earlier comes first.
pub fn extra_lines(laid: Inventory, cause: Size, picked: Set<Size>) -> List<Size> {
  require cause < laid.lines.size
  claim every index in result { is_candidate(laid, cause, picked, index) }
  claim result.size <= 3 and every index in result { result.count(other => other == index) == 1 }

  // It only stops short when there are no more.
  claim result.size == 3 or every index in 0..laid.lines.size {
    if is_candidate(laid, cause, picked, index) { result.has(index) }
  }

  var similar = List<Size>()
  for index, line in laid.lines {
    invariant every seen: Size {
      similar.count(other => other == seen) <= if seen < index { 1 } else { 0 }
    }

    if line.group == laid.lines[cause].group and not picked.has(index) { similar.push(index) }
  }

  similar.sort_by(index => -laid.lines[index].claimed.units)
  similar.truncate(extra_lines_per_error)
  similar
}

spec fn is_candidate(laid: Inventory, cause: Size, picked: Set<Size>, index: Size) -> Bool {
  cause < laid.lines.size
    and index < laid.lines.size
    and laid.lines[index].group == laid.lines[cause].group
    and not picked.has(index)
}
