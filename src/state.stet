// The stored data, and the rules that every change to it has to pass.
part invariants, state/audits, state/names

import error
import server/private_rows { Private, Reader }
import server/saved_state { Tx }
import server/store
import ./evidence { Assessment, Evidence }
import ./inventory { Inventory, Line }
import ./misstatements { Outcome }
import ./period { Period }
import ./planning { Terms }
import ./report { OtherDraw, Report }
import ./sampling { Pick, Draw, Selection }
import ./spelling
import ./widening

// It has no terms if the auditor gave the interval herself.
pub data Sample { draw: Draw, drawn_at: Moment, terms: Terms? = none }
pub Sample is store.Row { draw as "plan" }

pub type Note = Text where it.size <= 2_000
pub data Finding { evidence: Evidence, note: Note, assessment: Assessment, recorded_at: Moment }

pub type Stage = planning | testing | reported

pub data InventoryIndexes { lines: store.Index<Text> }

pub InventoryIndexes is store.Indexes<Text, Private<Frozen<Inventory>>> {
  fn add_keys(edit self, audit: Text, stored: Private<Frozen<Inventory>>) {
    @lines.add_amount(audit, stored.read_for_index(@lines).lines.size)
  }
}

pub data PickIndexes { cause: store.Index<(Text, Size)> }

pub PickIndexes is store.Indexes<(Text, Size), Pick> {
  fn add_keys(edit self, key: (Text, Size), pick: Pick) {
    if pick is :extra(cause) { @cause.add((key.0, cause)) }
  }
}

pub type Picks = store.Table<(Text, Size), Pick, store.InMemory, PickIndexes>

// An audit, a line's index, and which of that line's findings this is, counting from 1.
pub type FindingKey = (Text, Size, Int)

pub data FindingIndexes { first_in_audit: store.Index<Text> }

pub FindingIndexes is store.Indexes<FindingKey, Private<Finding>> {
  fn add_keys(edit self, key: FindingKey, _finding: Private<Finding>) {
    (audit, _, revision) = key
    if revision == 1 { @first_in_audit.add(audit) }
  }
}

// The owner of each Private row is its audit's id.
pub type State {
  pub audits: store.Table<Text, Private<Audit>> = store.Table(),
  // By member and audit.
  pub seats: store.Table<(Text, Text), Role, store.InMemory, SeatIndexes> = store.Table(),
  // An inventory is one row, since it's only ever replaced whole.
  pub inventories: store.Table<Text, Private<Frozen<Inventory>>, store.InMemory, InventoryIndexes> =
    store.Table(),
  pub samples: store.Table<Text, Private<Sample>> = store.Table(),
  // By audit and line's index. A row isn't Private, since it says little more than its key does.
  pub picks: Picks = store.Table(),
  pub findings: store.Table<FindingKey, Private<Finding>, store.InMemory, FindingIndexes> =
    store.Table(),
  pub reports: store.Table<Text, Private<Report>> = store.Table(),
}

pub State is store.Tables

pub const database = saved_state.Database<State>.new()

// Whether this audit's auditor and partner have the same roles in the other. They can then both see
// it, so this one's report may mention it.
pub fn State.has_same_people(self, id: Str, other: Str) -> Bool {
  claim result == @seats_match(id, other)

  @seats
    .all_with_key(it => it.audit, id)
    .keys()
    .all(((member, _)) => @role(member, other) == @role(member, id))
}

pub fn State.stage(self, id: Str) -> Stage {
  if @reports.has(id) { :reported } else if @samples.has(id) { :testing } else { :planning }
}

pub fn State.check_stage(self, id: Str, wanted: Stage) {
  match @stage(id) {
    stage if stage == wanted => {}
    :planning => fail error.conflict("The sample hasn't been drawn yet.", code: "not_drawn")
    :testing => fail error.conflict("The sample has already been drawn.", code: "already_drawn")
    :reported => fail error.conflict("The report has been issued.", code: "already_reported")
  }
}

pub fn State.draw_sample(edit self, id: Str, inventory: Inventory, sample: Sample) {
  claim every index in 0..inventory.lines.size {
    if sample.draw.selection_at(inventory, index) is some(selection) {
      @picks.row((id, index)) == :sampled(selection)
    }
  }

  claim only_adds_selected(old @picks, @picks, id, inventory, sample.draw)
  claim @sample_of(id) == sample

  @samples.insert(id, Private(id, sample))
  for chosen in sampling.select(inventory, sample.draw) {
    invariant only_adds_selected(old @picks, @picks, id, inventory, sample.draw)

    @picks.insert((id, chosen.index), :sampled(chosen.selection))
  }
}

spec fn only_adds_selected(
  before: Picks,
  after: Picks,
  id: Str,
  inventory: Inventory,
  draw: Draw,
) -> Bool {
  every key: (Text, Size) {
    after.row(key) == before.row(key)
      or (key.0 == id
        and before.row(key) is none
        and after.row(key) is some(:sampled(selection))
        and draw.selection_at(inventory, key.1) == selection)
  }
}

pub fn State.add_finding(edit self, id: Str, index: Size, take finding: Finding) {
  claim if (old self).findings_are_numbered() { @findings_are_numbered() }
  claim @latest_finding(id, index) == finding

  revision = @findings.count_under((id, index)) + 1
  @findings.insert((id, index, revision), Private(id, finding))
}

// Picks extra lines for an error in the line at `cause`, and returns their indexes. A line does
// this only once, however often its finding is corrected.
pub fn State.widen(edit self, id: Str, inventory: Inventory, cause: Size) -> List<Size> {
  // It adds the lines that it returns, and changes no other pick.
  claim adds_extra(old @picks, @picks, id, cause, result)
  claim every index in result { widening.is_similar(inventory, cause, index) }

  claim if has_extra(old @picks, id, cause) {
    result.is_empty()
  } else {
    is_widened(@picks, id, inventory, cause, result)
  }

  if @picks.count_by(it => it.cause, (id, cause)) > 0 { return [] }

  picked = Set.of(@picks.all().under(id).keys().map(((_, index)) => index))
  prove every index: Size { picked.has(index) == (@picks.row((id, index)) is not none) }
  prove every index: Size { @picks.row((id, index)) != :extra(cause) }
  extra = widening.extra_lines(inventory, cause, picked)
  for done, index in extra {
    invariant adds_extra(old @picks, @picks, id, cause, extra[..done])

    @picks.insert((id, index), :extra(cause))
  }

  extra
}

spec fn adds_extra(before: Picks, after: Picks, id: Text, cause: Size, indexes: [Size]) -> Bool {
  every key: (Text, Size) {
    if key.0 == id and indexes.has(key.1) {
      before.row(key) is none and after.row(key) == :extra(cause)
    } else {
      after.row(key) == before.row(key)
    }
  }
}

spec fn has_extra(picks: Picks, id: Text, cause: Size) -> Bool {
  any index: Size { picks.row((id, index)) == :extra(cause) }
}

// These are all of the extra lines for the one at `cause`. There are three, or fewer if no similar
// line is left, and none that's left should have come before them.
spec fn is_widened(
  picks: Picks,
  id: Text,
  inventory: Inventory,
  cause: Size,
  extra: [Size],
) -> Bool {
  opaque
  extra.size <= 3
    and every index in extra { extra.count(other => other == index) == 1 }
    and every index: Size {
      (picks.row((id, index)) == :extra(cause)) == extra.has(index)
    }
    and every left: Size {
      if widening.is_similar(inventory, cause, left) and picks.row((id, left)) is none {
        extra.size == 3 and every index in extra { widening.comes_first(inventory, index, left) }
      }
    }
}

pub fn State.add_report(edit self, id: Str, take issued: Report) {
  claim if (old self).is_true_report(id, issued) { reports_are_true(old self, self) }
  claim if (old self).is_prudent_report(id, issued) { reports_are_prudent(old self, self) }
  claim if issued.other_draws is some(listed) and (old self).are_other_draws(id, listed) {
    reports_list_other_draws(old self, self)
  }

  claim if issued.other_draws is some(listed) and (old self).readers_can_see(id, listed) {
    reports_keep_secrets(old self, self)
  }

  @reports.insert(id, Private(id, issued))
}

pub fn State.unexamined_count(self, id: Str) -> Int {
  @picks.count_under(id) - @findings.count_by(it => it.first_in_audit, id)
}

pub State is saved_state.Stored {
  keeps_members = true

  fn rules(before: State, after: State, edit tx: Tx) {
    // A new table won't compile until it's listed here.
    State { audits: _, seats: _, inventories: _, samples: _, picks: _, findings: _, reports: _ } =
      after

    audit_rules(before, after, edit tx)
    name_rules(before, after, edit tx)

    kept_draw = tx.keeps_rule(
      "a sample is drawn once, and its audit and inventory then stay",
      keeps_draws(before, after),
    )
    proved require kept_draw

    kept_picks = tx.keeps_rule(
      "no pick is dropped, swapped or slipped into the sample",
      keeps_picks(before, after),
    )
    proved require kept_picks

    kept_findings = tx.keeps_rule(
      "findings are on picked lines, and are never changed or lost",
      keeps_findings(before, after),
    )
    proved require kept_findings

    kept_reports =
      tx.keeps_rule("a report and its findings are final", keeps_reports(before, after))
    proved require kept_reports

    tx.guard_rule(
      "a report waits until every pick is examined",
      reports_are_complete(before, after),
    )

    tx.guard_rule(
      "a line has at most 100 findings",
      after.findings.all_changes(before.findings, ((_, _, revision), _, _) => revision <= 100),
      message: "This line has too many findings.",
    )

    tx.guard_rule(
      "an auditor has at most 1,000 audits",
      after.seats.count_by(it => it.auditor, tx.user_id) <= 1_000,
      message: "You have too many audits.",
    )

    // Every row is in memory and a drawn audit is never removed, so these two keep one auditor from
    // filling the server. Picks need no limit, since a line has at most one.
    tx.guard_rule(
      "an auditor has at most 500,000 lines",
      keeps_quota(before, after, 500_000, state => state.line_count(tx.user_id)),
      message: "Your audits have too many lines in all.",
    )

    tx.guard_rule(
      "an auditor has at most 100,000 findings",
      keeps_quota(before, after, 100_000, state => state.finding_count(tx.user_id)),
      message: "Your audits have too many findings in all.",
    )

    if not tx.skips_proof {
      proved require if before.samples_are_exact() { after.samples_are_exact() }
      proved require if before.findings_are_numbered() { after.findings_are_numbered() }
      proved require draws_lay_every_line(before, after)
      proved require intervals_follow_terms(before, after)
      proved require assesses_findings(before, after)
      proved require only_errors_widen(before, after)
      proved require every_error_widens(before, after)
      proved require if before.samples_are_exact() { reports_are_true(before, after) }
      proved require if before.samples_are_exact() { reports_cover_large_lines(before, after) }
      proved require reports_are_prudent(before, after)
      proved require reports_list_other_draws(before, after)
      proved require reports_keep_secrets(before, after)
    }
  }
}

// Discarding the audit would hide a draw from its partner.
fn keeps_draws(before: State, after: State) -> Bool {
  after.samples.all_old_rows(before.samples, _ => false)
    and after.inventories.all_changes(before.inventories, (id, _, _) => not after.samples.has(id))
    and after.audits.all_changes(
      before.audits,
      (id, _, now) => now is not none or not after.samples.has(id),
    )
}

// A sampled line comes with the draw, and an extra one with a finding on its cause.
fn keeps_picks(before: State, after: State) -> Bool {
  after.picks.all_changes(before.picks, ((id, _), was, now) => match (was, now) {
    (none, some(:sampled(_))) => after.samples.has(id) and not before.samples.has(id)
    (none, some(:extra(cause))) =>
      after.findings.count_under((id, cause)) > before.findings.count_under((id, cause))
    else => false
  })
}

fn keeps_findings(before: State, after: State) -> Bool {
  after.findings.all_changes(
    before.findings,
    ((id, index, _), was, _) => was is none and before.picks.has((id, index)),
  )
}

fn keeps_reports(before: State, after: State) -> Bool {
  after.reports.all_old_rows(before.reports, _ => false)
    and after.findings.all_changes(before.findings, ((id, _, _), _, _) => not after.reports.has(id))
}

fn reports_are_complete(before: State, after: State) -> Bool {
  after.reports.all_changes(
    before.reports,
    (id, _, _) => after.samples.has(id) and after.unexamined_count(id) == 0,
  )
}

// An auditor whose rows are older than a limit may be over it, and can still do what adds nothing.
fn keeps_quota(before: State, after: State, limit: Int, used: fn(State) -> Int) -> Bool {
  used(after) <= limit or used(after) <= used(before)
}

fn State.line_count(self, auditor: Str) -> Int {
  @audits_by(auditor).sum(id => @inventories.sum_by(it => it.lines, id))
}

fn State.finding_count(self, auditor: Str) -> Int {
  @audits_by(auditor).sum(id => @findings.count_under(id))
}
