// These tests break each rule that `State.rules` checks, on purpose. The routes never do, so
// nothing else would notice if a rule were weakened.
import ./emissions { Emissions }
import ./fixtures { audit_for }

// Returns the rule that refuses this edit by `user_id`, or none if it's allowed.
fn refusal(before: State, user_id: Str, make_edit: fn(edit State)) -> Text? {
  var after = copy before, tx = saved_state.fake_tx(user_id, Moment.epoch())
  make_edit(edit after)
  saved_state.run_rules(before, after, edit tx)
  tx.broken_rule.map(broken => "{broken.text()}")
}

fn opened() -> State {
  var state = State {}
  state.open_audit("a", audit_for("Acme"), "ann", "pat")
  state
}

fn overwrite(edit state: State, audit: Audit) { state.audits.put("a", Private("a", audit)) }

test "an audit's period and people never change" {
  rule = "an audit's period and people never change"
  named = audit_for(each("Acme", "Other"))
  for changed in [
    Audit { ..named, period: fixtures.period("2026-01-01", "2026-12-30") },
    Audit { ..named, auditor: "eve" },
    Audit { ..named, partner: "eve" },
    Audit { ..named, opened_at: Moment.epoch() + 1s },
  ] {
    for before in [opened(), drawn()] {
      expect refusal(before, "ann", state => overwrite(edit state, changed)) == rule
    }
  }

  expect refusal(opened(), "ann", state => state.audits.put("a", Private("b", named))) == rule
  expect refusal(opened(), "ann", state => state.seats.put(("eve", "a"), :partner)) == rule
  expect refusal(opened(), "ann", state => state.seats.put(("pat", "a"), :auditor)) == rule
  expect refusal(opened(), "ann", state => state.seats.remove(("pat", "a"))) == rule
}

test "only its auditor opens or discards an audit" {
  rule = "only its auditor changes an audit"
  expect refusal(opened(), "ann", state => state.discard_audit("a")) is none
  expect refusal(opened(), "pat", state => state.discard_audit("a")) == rule
  expect refusal(opened(), "pat", state => state.open_audit("b", audit_for("B"), "ann", "pat"))
    == rule
}

test "an audit's only auditor is the member who opens it" {
  expect refusal(State {}, "ann", state => {
    state.open_audit("a", audit_for("Acme"), "ann", "pat")
    state.seats.put(("pat", "a"), :auditor)
  }) == "an audit's only auditor is the member who opens it"
}

fn open_more(edit state: State, count: Int) {
  for i in 0..count { state.open_audit("{i}", audit_for("Acme"), "ann", "pat") }
}

test "an auditor has at most 1,000 audits" {
  expect refusal(opened(), "ann", state => open_more(edit state, 999)) is none
  expect refusal(opened(), "ann", state => open_more(edit state, 1_000))
    == "You have too many audits."
}

fn load(edit state: State, sizes: [Int]) {
  state.inventories.put("a", Private("a", Frozen.of(fixtures.inventory_of(sizes))))
}

test "only its auditor changes an inventory" {
  expect refusal(opened(), "ann", state => load(edit state, [1])) is none
  expect refusal(opened(), each("pat", "eve", ""), state => load(edit state, [1]))
    == "only its auditor changes an audit"
}

// Opens audits that each have an inventory of 50,000 lines.
fn open_largest(edit state: State, count: Int, auditor: Str, partner: Str) {
  inventory = Frozen.of(fixtures.inventory_of(List.filled(50_000, 1)))
  for i in 0..count {
    id = "{auditor} {i}"
    state.open_audit(id, audit_for("Acme"), auditor, partner)
    state.inventories.put(id, Private(id, inventory))
  }
}

test "an auditor has at most 500,000 lines, apart from those that she's the partner for" {
  var full = opened()
  open_largest(edit full, 9, auditor: "ann", partner: "pat")
  open_largest(edit full, 1, auditor: "eve", partner: "ann")
  expect refusal(full, "ann", state => load(edit state, List.filled(50_000, 1))) is none

  full.open_audit("b", audit_for("Acme"), "ann", "pat")
  full.inventories.put("b", Private("b", Frozen.of(fixtures.inventory_of([1]))))
  expect refusal(full, "ann", state => load(edit state, List.filled(50_000, 1)))
    == "Your audits have too many lines in all."

  full.discard_audit("b")
  expect refusal(full, "ann", state => load(edit state, List.filled(50_000, 1))) is none
}

test "an auditor who already has too many lines can go on, but can't add any" {
  var over = opened()
  open_largest(edit over, 11, auditor: "ann", partner: "pat")
  load(edit over, [10, 5, 5])
  expect refusal(over, "ann", state => draw(edit state)) is none
  expect refusal(over, "ann", state => load(edit state, [1, 1, 1])) is none
  expect refusal(over, "ann", state => state.discard_audit("a")) is none
  expect refusal(over, "ann", state => load(edit state, [1, 1, 1, 1]))
    == "Your audits have too many lines in all."
}

test "a discarded audit leaves nothing behind" {
  var state = opened()
  load(edit state, [1])
  state.discard_audit("a")
  expect state.audits.size() + state.seats.size() + state.inventories.size() == 0
}

fn three_lines() -> Inventory { fixtures.inventory_of([10, 5, 5]) }

fn sample_from(start: Emissions) -> Sample {
  Sample { draw: fixtures.draw_in_order(three_lines(), 10, start), drawn_at: Moment.epoch() }
}

fn draw(edit state: State) { state.draw_sample("a", three_lines(), sample_from(0)) }

// Its picks are at indexes 0 and 1.
fn drawn() -> State {
  var state = opened()
  load(edit state, [10, 5, 5])
  draw(edit state)
  state
}

test "only its auditor draws a sample" {
  expect refusal(opened(), "ann", state => draw(edit state)) is none
  expect refusal(opened(), "pat", state => draw(edit state)) == "only its auditor changes an audit"
}

test "a sample is drawn once, and then its inventory is fixed and its audit can't be discarded" {
  rule = "a sample is drawn once, and then its inventory is fixed and its audit can't be discarded"
  expect refusal(drawn(), "ann", state => state.samples.remove("a")) == rule
  redrawn = sample_from(7)
  expect refusal(drawn(), "ann", state => state.samples.put("a", Private("a", redrawn))) == rule
  expect refusal(drawn(), "ann", state => load(edit state, [1])) == rule
  expect refusal(drawn(), "ann", state => state.discard_audit("a")) == rule
}

test "no pick is dropped, swapped or slipped into the sample" {
  rule = "no pick is dropped, swapped or slipped into the sample"
  expect refusal(drawn(), "ann", state => state.picks.remove(("a", 1))) == rule
  expect refusal(drawn(), "ann", state => state.picks.put(("a", 1), :sampled(:large))) == rule
  expect refusal(drawn(), "ann", state => state.picks.put(("a", 2), :sampled(:random))) == rule

  // An extra line comes with a finding on its cause.
  expect refusal(drawn(), "ann", state => state.picks.put(("a", 2), :extra(1))) == rule
}

fn find_missing(edit state: State, index: Size, times: Int = 1) {
  assessment = Assessment { faults: [:missing_evidence], supported: 0 }
  finding = Finding { evidence: :missing, note: "", assessment, recorded_at: Moment.epoch() }
  for _ in 0..times { state.add_finding("a", index, finding) }
}

test "only its auditor records findings, and only on picked lines" {
  rule = "findings are on picked lines, and are never changed or lost"
  expect refusal(drawn(), "ann", state => find_missing(edit state, 1)) is none
  expect refusal(drawn(), "pat", state => find_missing(edit state, 1))
    == "only its auditor changes an audit"
  expect refusal(drawn(), "ann", state => find_missing(edit state, 2)) == rule
}

test "no finding is changed or lost, and a line has at most 100" {
  var found = drawn()
  find_missing(edit found, 0)
  rule = "findings are on picked lines, and are never changed or lost"
  expect refusal(found, "ann", state => state.findings.remove(("a", 0, 1))) == rule
  assessment = Assessment { faults: [], supported: 10 }
  clean = Finding {
    evidence: :seen(fixtures.seen(10)),
    note: "",
    assessment,
    recorded_at: Moment.epoch(),
  }

  expect refusal(found, "ann", state => state.findings.put(("a", 0, 1), Private("a", clean)))
    == rule
  expect refusal(found, "ann", state => find_missing(edit state, 0, 99)) is none
  expect refusal(found, "ann", state => find_missing(edit state, 0, 100))
    == "This line has too many findings."
}

test "an auditor has at most 100,000 findings, across her audits" {
  var full = drawn()
  find_missing(edit full, 0)
  finding = full.findings.get(("a", 0, 1)) else panic("it was just added")
  full.open_audit("b", audit_for("Acme"), "ann", "pat")
  for index in 0..99_998 { full.findings.insert(("b", index, 1), finding) }

  expect refusal(full, "ann", state => find_missing(edit state, 1)) is none
  expect refusal(full, "ann", state => find_missing(edit state, 1, times: 2))
    == "Your audits have too many findings in all."
}

fn issue(edit state: State) {
  state.reports.put(
    "a",
    Private("a", report.compile(Inventory.empty(), 10, none, [], [], Moment.epoch())),
  )
}

test "a report comes from its auditor once every pick is examined, and is final" {
  rule = "a report waits until every pick is examined"
  expect refusal(opened(), "ann", state => issue(edit state)) == rule
  var audit = drawn()
  find_missing(edit audit, 1, times: 2)
  expect refusal(audit, "ann", state => issue(edit state)) == rule
  find_missing(edit audit, 0)
  expect refusal(audit, "pat", state => issue(edit state)) == "only its auditor changes an audit"
  expect refusal(audit, "ann", state => issue(edit state)) is none

  issue(edit audit)
  final = "a report and its findings are final"
  expect refusal(audit, "ann", state => state.reports.remove("a")) == final
  other = report.compile(fixtures.inventory_of([1]), 10, none, [], [], Moment.epoch())
  expect refusal(audit, "ann", state => state.reports.put("a", Private("a", other))) == final
  expect refusal(audit, "ann", state => find_missing(edit state, 0)) == final
}

fn reported() -> State {
  var state = drawn()
  for index in 0..2 { find_missing(edit state, index) }
  issue(edit state)
  state
}

fn correct(edit state: State, client: ClientName) {
  state.correct_client("a", audit_for("Acme"), client)
}

test "only its auditor corrects a client's name, at any stage" {
  for before in [opened(), drawn(), reported()] {
    expect refusal(before, "ann", state => correct(edit state, "Other")) is none
    expect refusal(before, each("pat", "eve", ""), state => correct(edit state, "Other"))
      == "only its auditor changes an audit"
  }
}

test "a report keeps the client's name that it was issued with" {
  rule = "a report keeps the client's name that it was issued with"
  expect refusal(reported(), "ann", state => overwrite(edit state, audit_for("Other"))) == rule

  var corrected = reported()
  correct(edit corrected, "Other")
  again = Audit { ..audit_for("Third"), reported_client: "Other" }
  expect refusal(corrected, "ann", state => overwrite(edit state, again)) == rule

  // Nor can a name be set aside for a report that's still to come.
  expect refusal(drawn(), "ann", state => overwrite(edit state, again)) == rule
}

test "an audit has at most ten names from its draw on" {
  nine = Audit { ..audit_for("Acme"), former_clients: List.filled_by(9, n => ClientName("N{n}")) }
  var full = drawn()
  overwrite(edit full, nine)
  expect refusal(full, "ann", state => state.correct_client("a", nine, "n0")) is none
  expect refusal(full, "ann", state => state.correct_client("a", nine, "N9"))
    == "This audit has had too many names since its draw."
}

test "going back and forth between names doesn't make an audit's row grow" {
  var state = drawn(), audit = audit_for("Acme")
  for name in ["Zed", "ACME", "zed", "acme ", "Zed"] {
    state.correct_client("a", audit, ClientName(name))
    audit = state.audits.get("a")?.read(private_rows.read_as("a")) else panic("it was just saved")
  }

  expect audit.former_clients == ["Acme", "Zed"]
}
