// A client's inventory, with what each line claims, in the order that the client listed them.
import error
import json { Json }
import server/store
import ./emissions { Document, Emissions, Factor, Kg, Quantity, Unit }
import ./period { Period }
import ./spelling

const max_lines = 50_000

pub fn check_size(lines: Int) {
  error.check(
    lines <= max_lines,
    "An inventory has at most {max_lines} lines.",
    code: "too_many_lines",
  )
}

// What was burned or bought, such as "diesel".
pub type Activity = Text where 1 <= it.size <= 100 and not it.is_blank()

// A line as the client gives it.
pub data Entry {
  document: Document,
  activity: Activity,
  quantity: Quantity,
  unit: Unit,
  period: Period,
  factor: Factor,
}

pub Entry is Json

// `offset` is what the lines that are listed before it claim. A draw has offsets of its own. Lines
// with the same `group` are similar.
pub data Line { entry: Entry, group: Text, claimed: Emissions, offset: Emissions }

pub type Inventory { pub readonly lines: List<Line> = [], pub readonly total: Emissions = 0 }
  claim has_running_totals(@lines, @total)

// Each line's `offset` is what those before it claim, and `total` is what they all claim.
pub fn has_running_totals(lines: [Line], total: Emissions) -> Bool {
  total == total_of(lines) and every i in 0..lines.size { lines[i].offset == total_of(lines[..i]) }
}

fn total_of(lines: [Line]) -> Kg {
  if lines.last() is some(last) { last.offset + last.claimed } else { 0 }
}

pub Inventory is store.Row

pub fn Inventory.empty() -> Inventory { Inventory {} }

// The line at this index takes the inventory over a billion tonnes.
pub data TooLarge { index: Size }

pub spec fn is_line_of(line: Line, entry: Entry) -> Bool {
  line.entry == entry and emissions.emissions_of(entry.quantity, entry.factor) == line.claimed
}

pub fn Inventory.of(entries: [Entry]) -> Inventory {
  claim if succeeds {
    result.lines.size == entries.size
      and every i in 0..entries.size { is_line_of(result.lines[i], entries[i]) }
  }

  claim if succeeds {
    every line in result.lines { line.group == spelling.name_key(line.entry.activity) }
  }

  var lines = List<Line>(), total: Emissions = 0
  for index, entry in entries {
    invariant lines.size == index and has_running_totals(lines, total)

    claimed = emissions.emissions_of(entry.quantity, entry.factor) else fail TooLarge { index }
    lines.push(Line { entry, group: spelling.name_key(entry.activity), claimed, offset: total })
    total = Emissions.of(total + claimed) else fail TooLarge { index }
  }

  Inventory { lines, total }
}

// People count lines from 1.
pub type LineNumber = Int where 1 <= it <= max_lines

pub fn index_of(number: LineNumber) -> Size { number - 1 }
pub fn number_of(index: Size) -> Int { index + 1 }
