// Chooses the extra lines to examine after an error.
import ./emissions { Emissions }
import ./evidence { Assessment }
import ./inventory { Inventory }
import ./planning { Terms }
import ./sampling { Pick }

const extra_lines_per_error = 3

// Every error widens testing, except a trivial one in an extra line. A draw with no terms has no
// trivial errors.
pub fn is_needed(pick: Pick, claimed: Emissions, found: Assessment, terms: Terms?) -> Bool {
  is_trivial = pick is :extra(_)
    and not found.faults.has(:missing_evidence)
    and terms is some(agreed)
    and (claimed - found.supported).abs() < agreed.trivial
  found.is_error() and not is_trivial
}

// Returns the indexes of the largest lines that are similar to the one at `cause` and aren't picked
// yet. Of two equal lines, the earlier comes first.
pub fn extra_lines(inventory: Inventory, cause: Size, picked: Set<Size>) -> List<Size> {
  require cause < inventory.lines.size
  claim every index in result { is_candidate(inventory, cause, picked, index) }
  claim result.size <= 3 and every index in result { result.count(other => other == index) == 1 }

  // It only stops short when there are no more.
  claim result.size == 3 or every index in 0..inventory.lines.size {
    if is_candidate(inventory, cause, picked, index) { result.has(index) }
  }

  // It never passes over a larger line, or an earlier one of the same size.
  claim every index in 0..inventory.lines.size {
    if is_candidate(inventory, cause, picked, index) and not result.has(index) {
      every chosen in result { comes_first(inventory, chosen, index) }
    }
  }

  var similar = List<Size>()
  for index, line in inventory.lines {
    invariant every seen in similar { seen < index }
    invariant every j in 0..similar.size {
      every i in 0..j { similar[i] < similar[j] }
    }

    if line.group == inventory.lines[cause].group and not picked.has(index) { similar.push(index) }
  }

  similar.sort_by(index => -inventory.lines[index].claimed.units)
  prove every j in 0..similar.size {
    every i in 0..j { comes_first(inventory, similar[i], similar[j]) }
  }

  prove every index in 0..inventory.lines.size {
    if is_candidate(inventory, cause, picked, index) { similar.has(index) }
  }

  similar.truncate(extra_lines_per_error)
  similar
}

spec fn is_candidate(inventory: Inventory, cause: Size, picked: Set<Size>, index: Size) -> Bool {
  is_similar(inventory, cause, index) and not picked.has(index)
}

pub spec fn is_similar(inventory: Inventory, cause: Size, index: Size) -> Bool {
  cause < inventory.lines.size
    and index < inventory.lines.size
    and inventory.lines[index].group == inventory.lines[cause].group
}

pub spec fn comes_first(inventory: Inventory, index: Size, other: Size) -> Bool {
  inventory.lines.get(index) is some(line)
    and inventory.lines.get(other) is some(rival)
    and (line.claimed > rival.claimed or (line.claimed == rival.claimed and index < other))
}
