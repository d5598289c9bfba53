// A slow, plain version of an audit, written from NOTES.md and README.md. It shares no code with
// the server.

pub type Fuel = diesel | gas
pub data ModelLine { kg: u8, fuel: Fuel }

// What the auditor is shown for a line, whose factor is 1.
pub type Showing = agrees | missing | wrong_unit | quantity(u8)

data Row {
  line: ModelLine,
  reason: Text? = none,
  latest: Showing? = none,
  has_widened: Bool = false,
}

pub table Level | percent: Int | expansion: Str | factors: Str {
  low           | 90           | "1.5"          | "2.31 3.89 5.33 6.69 8.00 9.28 10.54 11.78 13.00 14.21 15.41"
  usual         | 95           | "1.6"          | "3.00 4.75 6.30 7.76 9.16 10.52 11.85 13.15 14.44 15.71 16.97"
  high          | 99           | "1.9"          | "4.61 6.64 8.41 10.05 11.61 13.11 14.58 16.00 17.41 18.79 20.15"
}

fn without_point(number: Str) -> Int { number.replace(".", "").to_int() else panic("not a number") }
fn Level.hundredths(self) -> List<Int> { @factors.words().map(word => without_point(word)) }

pub type TrivialKg = Int where 0 <= it <= 23
pub data ModelTerms { level: Level, expected_kg: u8, trivial_kg: TrivialKg }

// The materiality that gives this interval.
pub fn ModelTerms.materiality_grams(self, interval_kg: Int) -> Int {
  @level.hundredths()[0] * interval_kg * 10 + without_point(@level.expansion) * @expected_kg * 100
}

pub type Model { interval_kg: Int, terms: ModelTerms?, rows: List<Row> }

pub fn Model.new(
  lines: [ModelLine],
  interval_kg: Int,
  terms: ModelTerms?,
  start_grams: Int,
  offset_grams: [Int],
) -> Model {
  var rows = lines.map(line => Row { line }), point = start_grams, end = 0

  // A line of 0 kg begins where the next one does.
  order = List
    .filled_by(lines.size, index => index)
    .sorted_by(index => (offset_grams[index], lines[index].kg))
  for index in order {
    if offset_grams[index] != end { panic("the lines don't lie end to end") }
    edit row = rows[index]
    end += Int(row.line.kg) * 1_000
    while point < end {
      row.reason = if Int(row.line.kg) >= interval_kg { "large" } else { "random" }
      point += interval_kg * 1_000
    }
  }

  Model { interval_kg, terms, rows }
}

fn Model.numbers(self, wanted: fn(Row) -> Bool) -> List<Int> {
  List.filled_by(@rows.size, index => index + 1).filter(number => wanted(@rows[number - 1]))
}

pub fn Model.picked(self, reason: Str) -> List<Int> { @numbers(row => row.reason == reason) }

pub fn Model.unexamined(self) -> List<Int> {
  @numbers(row => row.reason is not none and row.latest is none)
}

// Returns false if the line wasn't picked.
pub fn Model.record(edit self, number: Int, shown: Showing) -> Bool {
  if not @numbers(row => row.reason is not none).has(number) { return false }
  @rows[number - 1].latest = shown
  row = @rows[number - 1]
  is_trivial = row.reason == "extra"
    and shown is not :missing
    and row.excess_kg().abs() < (@terms?.trivial_kg else 0)
  if row.is_error() and not is_trivial and not row.has_widened {
    @rows[number - 1].has_widened = true
    for _ in 0..3 { @pick_largest(@rows[number - 1].line.fuel) }
  }

  true
}

fn Model.pick_largest(edit self, fuel: Fuel) {
  left = @numbers(row => row.line.fuel == fuel and row.reason is none)
  largest = left.max_by(number => (@rows[number - 1].line.kg, -number)) else return
  @rows[largest - 1].reason = "extra"
}

fn Row.excess_kg(self) -> Int {
  match @latest {
    some(:missing) => Int(@line.kg)
    some(:quantity(kg)) => Int(@line.kg) - Int(kg)
    else => 0
  }
}

fn Row.is_error(self) -> Bool { @excess_kg() != 0 or @latest is some(:missing | :wrong_unit) }

// Each count in the report, by its path.
pub fn Model.counts(self) -> Map<Text, Int> {
  var counts = Map<Text, Int>()
  for reason in ["large", "random", "extra"] {
    rows = @rows.filter(row => row.reason == reason)
    counts["{reason}.examined"] = rows.size
    counts["{reason}.errors"] = rows.count(row => row.is_error())
    counts["{reason}.missing_evidence"] = rows.count(row => row.latest is some(:missing))
  }

  counts["lines_claiming_nothing"] = @rows.count(row => row.line.kg == 0)
  counts
}

// The grams that each line adds to each of the report's totals. An understatement is negative.
pub fn Model.totals(self) -> Map<Text, List<Int>> {
  var totals = Map<Text, List<Int>>()
  for reason in ["large", "random", "extra"] {
    totals["{reason}.known"] =
      @rows.filter(row => row.reason == reason).map(row => row.excess_kg() * 1_000)
  }

  totals["known"] = @rows.map(row => row.excess_kg() * 1_000)
  totals["projected"] = @rows.map(row => row.projected_grams(@interval_kg))
  totals
}

fn Row.projected_grams(self, interval_kg: Int) -> Int {
  if @reason == "large" { return @excess_kg() * 1_000 }
  if @reason != "random" { return 0 }
  grams = F64(@excess_kg() * interval_kg * 1_000) / F64(@line.kg)
  grams.round().to_int() else panic("a random line claims something")
}

pub fn Model.small_lines_kg(self) -> Int {
  @rows.map(row => Int(row.line.kg)).filter(kg => kg < @interval_kg).sum()
}

// The overstated and understated limits in grams, and the verdict.
pub fn Model.conclusion(self) -> (Int, Int, Text)? {
  terms = try @terms
  materiality = terms.materiality_grams(@interval_kg)
  (over, under) = (@limit_grams(terms.level, 1), @limit_grams(terms.level, -1))
  for path, grams in @totals() {
    for sign in [1, -1] {
      if path is "known" | "projected" and grams.sum(part => max(sign * part, 0)) > materiality {
        return (over, under, "material")
      }
    }
  }

  (over, under, if max(over, under) > materiality { "inconclusive" } else { "acceptable" })
}

fn Model.limit_grams(self, level: Level, sign: Int) -> Int {
  factors = level.hundredths()
  var hundredths = min(factors[0] * @interval_kg, 100 * @small_lines_kg()) * 1_000
  var left = List<Int>()
  for row in @rows {
    grams = sign * row.projected_grams(@interval_kg)
    if grams > 0 and row.reason == "large" { hundredths += 100 * grams }
    if grams > 0 and row.reason == "random" { left.push(grams) }
  }

  var k = 1
  while left.find_max_by(grams => grams) is some(largest) {
    hundredths += left.remove(largest) * (factors[k] - factors[k - 1])
    if k < 10 { k += 1 }
  }

  hundredths.ceil_div(100)
}
