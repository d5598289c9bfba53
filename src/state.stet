// The stored data, and the rules that every change to it has to pass.
import error
import server/private_rows { Private }
import server/saved_state { Tx }
import server/store
import ./evidence { Assessment, Evidence }
import ./inventory { Inventory }
import ./period { Period }
import ./report { Report }
import ./sampling { Pick, Plan }
import ./widening

pub type ClientName = Text where 1 <= it.size <= 200 and not it.is_blank()

// `auditor` and `partner` are members' names.
pub data Audit {
  client: ClientName,
  period: Period,
  auditor: Text,
  partner: Text,
  opened_at: Moment,
}

pub data Sample { plan: Plan, drawn_at: Moment }

pub type Note = Text where it.size <= 2_000
pub data Finding { evidence: Evidence, note: Note, assessment: Assessment, recorded_at: Moment }

pub type Stage = planning | testing | reported

pub type Role = auditor | partner

pub data SeatIndexes { audit: store.Index<Text>, auditor: store.Index<Text> }

pub SeatIndexes is store.Indexes<(Text, Text), Role> {
  fn add_keys(edit self, key: (Text, Text), role: Role) {
    (member, audit) = key
    @audit.add(audit)
    if role is :auditor { @auditor.add(member) }
  }
}

pub data PickIndexes { cause: store.Index<(Text, Size)> }

pub PickIndexes is store.Indexes<(Text, Size), Pick> {
  fn add_keys(edit self, key: (Text, Size), pick: Pick) {
    if pick is :extra(cause) { @cause.add((key.0, cause)) }
  }
}

// An audit, a line's index, and which of that line's findings this is, counting from 1.
pub type FindingKey = (Text, Size, Int)

pub data FindingIndexes { first_in_audit: store.Index<Text> }

pub FindingIndexes is store.Indexes<FindingKey, Private<Finding>> {
  fn add_keys(edit self, key: FindingKey, _finding: Private<Finding>) {
    (audit, _, revision) = key
    if revision == 1 { @first_in_audit.add(audit) }
  }
}

// The owner of each Private row is its audit's id.
pub type State {
  pub audits: store.Table<Text, Private<Audit>> = store.Table(),
  // By member and audit.
  pub seats: store.Table<(Text, Text), Role, store.InMemory, SeatIndexes> = store.Table(),
  // An inventory is one row, since it's only ever replaced whole.
  pub inventories: store.Table<Text, Private<Frozen<Inventory>>> = store.Table(),
  pub samples: store.Table<Text, Private<Sample>> = store.Table(),
  // By audit and line's index. A row isn't Private, since it says little more than its key does.
  pub picks: store.Table<(Text, Size), Pick, store.InMemory, PickIndexes> = store.Table(),
  pub findings: store.Table<FindingKey, Private<Finding>, store.InMemory, FindingIndexes> =
    store.Table(),
  pub reports: store.Table<Text, Private<Report>> = store.Table(),
}

pub State is store.Tables

pub const database = saved_state.Database<State>.new()

pub fn State.role(self, member: Str, audit: Str) -> Role? { @seats.get((member, audit)) }

pub fn State.stage(self, id: Str) -> Stage {
  if @reports.has(id) { :reported } else if @samples.has(id) { :testing } else { :planning }
}

pub fn State.check_stage(self, id: Str, wanted: Stage) {
  match @stage(id) {
    stage if stage == wanted => {}
    :planning => fail error.conflict("The sample hasn't been drawn yet.", code: "not_drawn")
    :testing => fail error.conflict("The sample has already been drawn.", code: "already_drawn")
    :reported => fail error.conflict("The report has been issued.", code: "already_reported")
  }
}

pub fn State.open_audit(edit self, id: Str, take audit: Audit, auditor: Str, partner: Str) {
  @audits.insert(id, Private(id, audit))
  @seats.insert((auditor, id), :auditor)
  @seats.insert((partner, id), :partner)
}

pub fn State.discard_audit(edit self, id: Str) {
  @audits.remove(id)
  @inventories.remove(id)
  for key in @seats.all_with_key(it => it.audit, id).keys() { @seats.remove(key) }
}

pub fn State.draw_sample(edit self, id: Str, laid: Inventory, take sample: Sample) {
  for chosen in sampling.draw(laid, sample.plan) {
    @picks.insert((id, chosen.index), :sampled(chosen.selection))
  }

  @samples.insert(id, Private(id, sample))
}

pub fn State.add_finding(edit self, id: Str, index: Size, take finding: Finding) {
  revision = @findings.count_under((id, index)) + 1
  @findings.insert((id, index, revision), Private(id, finding))
}

// Picks extra lines for an error in the line at `cause`, and returns their indexes. A line does
// this only once, however often its finding is corrected.
pub fn State.widen(edit self, id: Str, laid: Inventory, cause: Size) -> List<Size> {
  if @picks.count_by(it => it.cause, (id, cause)) > 0 { return [] }

  picked = Set.of(@picks.all().under(id).keys().map(((_, index)) => index))
  extra = widening.extra_lines(laid, cause, picked)
  for index in extra { @picks.insert((id, index), :extra(cause)) }
  extra
}

pub fn State.unexamined_count(self, id: Str) -> Int {
  @picks.count_under(id) - @findings.count_by(it => it.first_in_audit, id)
}

const max_audits_per_auditor = 1_000
const max_findings_per_line = 100

pub State is saved_state.Stored {
  keeps_members = true

  fn rules(before: State, after: State, edit tx: Tx) {
    // A new table won't compile until it's listed here.
    State { audits, seats, inventories, samples, picks, findings, reports } = after

    terms_are_fixed = audits.all_changes(before.audits, (_, was, now) => was is none or now is none)
    tx.guard_rule("an audit's terms never change", terms_are_fixed)

    by_auditor = audits.all_changes(before.audits, (id, was, _) => {
      (if was is none { after.role(tx.user_id, id) } else { before.role(tx.user_id, id) })
        == :auditor
    })

    tx.guard_rule("only its auditor opens or discards an audit", by_auditor)

    people_are_fixed = seats.all_changes(before.seats, ((_, id), _, now) => {
      if now is none { not audits.has(id) } else { audits.has(id) and not before.audits.has(id) }
    })

    tx.guard_rule("an audit's people never change", people_are_fixed)

    loaded_by_auditor = inventories.all_changes(
      before.inventories,
      (id, _, _) => before.role(tx.user_id, id) == :auditor,
    )
    tx.guard_rule("only its auditor changes an inventory", loaded_by_auditor)

    drawn_by_auditor =
      samples.all_changes(before.samples, (id, _, _) => before.role(tx.user_id, id) == :auditor)
    tx.guard_rule("only its auditor draws a sample", drawn_by_auditor)

    // Discarding an audit would hide a draw from its partner.
    drawn_once = samples.all_old_rows(before.samples, _ => false)
      and inventories.all_changes(before.inventories, (id, _, _) => not samples.has(id))
      and audits.all_changes(before.audits, (id, _, _) => not samples.has(id))
    tx.guard_rule("a sample is drawn once, and its audit and inventory then stay", drawn_once)

    picks_stand = picks.all_changes(before.picks, ((id, _), was, now) => match (was, now) {
      (none, some(:sampled(_))) => samples.has(id) and not before.samples.has(id)
      (none, some(:extra(cause))) =>
        findings.count_under((id, cause)) > before.findings.count_under((id, cause))
      else => false
    })

    tx.guard_rule("no pick is dropped, swapped or slipped into the sample", picks_stand)

    found_by_auditor = findings.all_changes(before.findings, ((id, index, _), _, _) => {
      before.role(tx.user_id, id) == :auditor and before.picks.has((id, index))
    })

    tx.guard_rule("only its auditor records findings, and only on picked lines", found_by_auditor)

    tx.guard_rule(
      "no finding is changed or lost",
      findings.all_old_rows(before.findings, _ => false),
    )

    issued_when_done = reports.all_changes(before.reports, (id, _, _) => {
      before.role(tx.user_id, id) == :auditor
        and samples.has(id)
        and after.unexamined_count(id) == 0
    })

    tx.guard_rule("only its auditor issues a report, once every pick is examined", issued_when_done)

    report_is_final = reports.all_old_rows(before.reports, _ => false)
      and findings.all_changes(before.findings, ((id, _, _), _, _) => not reports.has(id))
    tx.guard_rule("a report and its findings are final", report_is_final)

    tx.guard_rule(
      "a line has at most 100 findings",
      findings.all_changes(
        before.findings,
        ((_, _, revision), _, _) => revision <= max_findings_per_line,
      ),
      message: "This line has too many findings.",
    )

    tx.guard_rule(
      "an auditor has at most 1,000 audits",
      seats.count_by(it => it.auditor, tx.user_id) <= max_audits_per_auditor,
      message: "You have too many audits.",
    )
  }
}
