// The stored data, and the rules that every change to it has to pass.
part invariants, state/audits, state/names, state/samples, state/findings, state/extra_lines

import error
import server/private_rows { Private, Reader }
import server/saved_state { Tx }
import server/store
import ./evidence { Assessment, Evidence }
import ./inventory { Inventory, Line }
import ./misstatements { Outcome }
import ./period { Period }
import ./planning { Terms }
import ./report { OtherDraw, Report }
import ./sampling { Pick, Draw, Selection }
import ./spelling
import ./widening

pub type Stage = planning | testing | reported

pub data InventoryIndexes { lines: store.Index<Text> }

pub InventoryIndexes is store.Indexes<Text, Private<Frozen<Inventory>>> {
  fn add_keys(edit self, audit: Text, stored: Private<Frozen<Inventory>>) {
    @lines.add_amount(audit, stored.read_for_index(@lines).lines.size)
  }
}

// The owner of each Private row is its audit's id.
pub type State {
  pub audits: store.Table<Text, Private<Audit>> = store.Table(),
  // By member and audit.
  pub seats: store.Table<(Text, Text), Role, store.InMemory, SeatIndexes> = store.Table(),
  // An inventory is one row, since it's only ever replaced whole.
  pub inventories: store.Table<Text, Private<Frozen<Inventory>>, store.InMemory, InventoryIndexes> =
    store.Table(),
  pub samples: store.Table<Text, Private<Sample>> = store.Table(),
  // By audit and line's index. A row isn't Private, since it says little more than its key does.
  pub picks: Picks = store.Table(),
  pub findings: store.Table<FindingKey, Private<Finding>, store.InMemory, FindingIndexes> =
    store.Table(),
  pub reports: store.Table<Text, Private<Report>> = store.Table(),
}

pub State is store.Tables

pub const database = saved_state.Database<State>.new()

// Whether this audit's auditor and partner have the same roles in the other. They can then both see
// it, so this one's report may mention it.
pub fn State.has_same_people(self, id: Str, other: Str) -> Bool {
  claim result == @seats_match(id, other)

  @seats
    .all_with_key(it => it.audit, id)
    .keys()
    .all(((member, _)) => @role(member, other) == @role(member, id))
}

pub fn State.stage(self, id: Str) -> Stage {
  if @reports.has(id) { :reported } else if @samples.has(id) { :testing } else { :planning }
}

pub fn State.check_stage(self, id: Str, wanted: Stage) {
  match @stage(id) {
    stage if stage == wanted => {}
    :planning => fail error.conflict("The sample hasn't been drawn yet.", code: "not_drawn")
    :testing => fail error.conflict("The sample has already been drawn.", code: "already_drawn")
    :reported => fail error.conflict("The report has been issued.", code: "already_reported")
  }
}

pub fn State.add_report(edit self, id: Str, take issued: Report) {
  claim if (old self).is_true_report(id, issued) { reports_are_true(old self, self) }
  claim if (old self).is_prudent_report(id, issued) { reports_are_prudent(old self, self) }
  claim if issued.other_draws is some(listed) and (old self).are_other_draws(id, listed) {
    reports_list_other_draws(old self, self)
  }

  claim if issued.other_draws is some(listed) and (old self).readers_can_see(id, listed) {
    reports_keep_secrets(old self, self)
  }

  @reports.insert(id, Private(id, issued))
}

pub State is saved_state.Stored {
  keeps_members = true

  fn rules(before: State, after: State, edit tx: Tx) {
    // A new table won't compile until it's listed here.
    State { audits: _, seats: _, inventories: _, samples: _, picks: _, findings: _, reports: _ } =
      after

    audit_rules(before, after, edit tx)
    name_rules(before, after, edit tx)
    sample_rules(before, after, edit tx)
    finding_rules(before, after, edit tx)
    extra_line_rules(before, after, tx)

    kept_reports =
      tx.keeps_rule("a report and its findings are final", keeps_reports(before, after))
    proved require kept_reports

    tx.guard_rule(
      "a report waits until every pick is examined",
      reports_are_complete(before, after),
    )

    tx.guard_rule(
      "an auditor has at most 1,000 audits",
      after.seats.count_by(it => it.auditor, tx.user_id) <= 1_000,
      message: "You have too many audits.",
    )

    // Every row is in memory and a drawn audit is never removed, so these two keep one auditor from
    // filling the server. Picks need no limit, since a line has at most one.
    tx.guard_rule(
      "an auditor has at most 500,000 lines",
      keeps_quota(before, after, 500_000, state => state.line_count(tx.user_id)),
      message: "Your audits have too many lines in all.",
    )

    tx.guard_rule(
      "an auditor has at most 100,000 findings",
      keeps_quota(before, after, 100_000, state => state.finding_count(tx.user_id)),
      message: "Your audits have too many findings in all.",
    )

    if not tx.skips_proof {
      proved require if before.samples_are_exact() { reports_are_true(before, after) }
      proved require if before.samples_are_exact() { reports_cover_large_lines(before, after) }
      proved require reports_are_prudent(before, after)
      proved require reports_list_other_draws(before, after)
      proved require reports_keep_secrets(before, after)
    }
  }
}

fn keeps_reports(before: State, after: State) -> Bool {
  after.reports.all_old_rows(before.reports, _ => false)
    and after.findings.all_changes(before.findings, ((id, _, _), _, _) => not after.reports.has(id))
}

fn reports_are_complete(before: State, after: State) -> Bool {
  after.reports.all_changes(
    before.reports,
    (id, _, _) => after.samples.has(id) and after.unexamined_count(id) == 0,
  )
}

// An auditor whose rows are older than a limit may be over it, and can still do what adds nothing.
fn keeps_quota(before: State, after: State, limit: Int, used: fn(State) -> Int) -> Bool {
  used(after) <= limit or used(after) <= used(before)
}

fn State.line_count(self, auditor: Str) -> Int {
  @audits_by(auditor).sum(id => @inventories.sum_by(it => it.lines, id))
}

fn State.finding_count(self, auditor: Str) -> Int {
  @audits_by(auditor).sum(id => @findings.count_under(id))
}
