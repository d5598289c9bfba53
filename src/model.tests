// A slow, plain version of an audit, written from NOTES.md. It shares no code with the server.

pub type Fuel = diesel | gas
pub data ModelLine { kg: u8, fuel: Fuel }

// What the auditor is shown for a line, whose factor is 1.
pub type Showing = agrees | missing | wrong_unit | quantity(u8)

data Row { line: ModelLine, reason: Text? = none, latest: Showing? = none, has_erred: Bool = false }

pub type Model { interval_kg: Int, rows: List<Row> }

pub fn Model.new(lines: [ModelLine], interval_kg: Int, start_grams: Int) -> Model {
  var rows = lines.map(line => Row { line }), point = start_grams, end = 0
  for edit row in rows {
    end += Int(row.line.kg) * 1_000
    while point < end {
      row.reason = if Int(row.line.kg) >= interval_kg { "large" } else { "random" }
      point += interval_kg * 1_000
    }
  }

  Model { interval_kg, rows }
}

fn Model.numbers(self, wanted: fn(Row) -> Bool) -> List<Int> {
  List.filled_by(@rows.size, index => index + 1).filter(number => wanted(@rows[number - 1]))
}

pub fn Model.picked(self, reason: Str) -> List<Int> { @numbers(row => row.reason == reason) }

pub fn Model.unexamined(self) -> List<Int> {
  @numbers(row => row.reason is not none and row.latest is none)
}

// Returns false if the line wasn't picked.
pub fn Model.record(edit self, number: Int, shown: Showing) -> Bool {
  if not @numbers(row => row.reason is not none).has(number) { return false }
  @rows[number - 1].latest = shown
  if @rows[number - 1].is_error() and not @rows[number - 1].has_erred {
    @rows[number - 1].has_erred = true
    for _ in 0..3 { @pick_largest(@rows[number - 1].line.fuel) }
  }

  true
}

fn Model.pick_largest(edit self, fuel: Fuel) {
  left = @numbers(row => row.line.fuel == fuel and row.reason is none)
  largest = left.max_by(number => (@rows[number - 1].line.kg, -number)) else return
  @rows[largest - 1].reason = "extra"
}

fn Row.excess_kg(self) -> Int {
  match @latest {
    some(:missing) => Int(@line.kg)
    some(:quantity(kg)) => Int(@line.kg) - Int(kg)
    else => 0
  }
}

fn Row.is_error(self) -> Bool { @excess_kg() != 0 or @latest is some(:missing | :wrong_unit) }

// Each count in the report, by its path.
pub fn Model.counts(self) -> Map<Text, Int> {
  var counts = Map<Text, Int>()
  for reason in ["large", "random", "extra"] {
    rows = @rows.filter(row => row.reason == reason)
    counts["{reason}.examined"] = rows.size
    counts["{reason}.errors"] = rows.count(row => row.is_error())
    counts["{reason}.missing_evidence"] = rows.count(row => row.latest is some(:missing))
  }

  counts["lines_claiming_nothing"] = @rows.count(row => row.line.kg == 0)
  counts
}

// The grams that each line adds to each of the report's totals. An understatement is negative.
pub fn Model.totals(self) -> Map<Text, List<Int>> {
  var totals = Map<Text, List<Int>>()
  for reason in ["large", "random", "extra"] {
    totals["{reason}.known"] =
      @rows.filter(row => row.reason == reason).map(row => row.excess_kg() * 1_000)
  }

  totals["known"] = @rows.map(row => row.excess_kg() * 1_000)
  totals["projected"] = @rows.map(row => row.projected_grams(@interval_kg))
  totals
}

fn Row.projected_grams(self, interval_kg: Int) -> Int {
  if @reason == "large" { return @excess_kg() * 1_000 }
  if @reason != "random" { return 0 }
  grams = F64(@excess_kg() * interval_kg * 1_000) / F64(@line.kg)
  grams.round().to_int() else panic("a random line claims something")
}

pub fn Model.small_lines_kg(self) -> Int {
  @rows.map(row => Int(row.line.kg)).filter(kg => kg < @interval_kg).sum()
}
