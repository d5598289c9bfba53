// The stored data. Each part in state/ has one subject's rows, its edits, and the rules that every
// change has to pass.
part state/audits, state/names, state/samples, state/findings, state/extra_lines
part state/reports, state/listed_draws, state/quotas, state/spec_rows

import error
import server/private_rows { Private, Reader }
import server/saved_state { Tx }
import server/store
import ./evidence { Assessment, Evidence }
import ./inventory { Inventory, Line }
import ./misstatements { Outcome }
import ./period { Period }
import ./planning { Terms }
import ./report { OtherDraw, Report }
import ./sampling { Draw, Pick, Selection }
import ./spelling
import ./widening

pub type Stage = planning | testing | reported

// The owner of each Private row is its audit's id.
pub type State {
  pub audits: store.Table<Text, Private<Audit>> = store.Table(),
  // By member and audit.
  pub seats: store.Table<(Text, Text), Role, store.InMemory, SeatIndexes> = store.Table(),
  // An inventory is one row, since it's only ever replaced whole.
  pub inventories: store.Table<Text, Private<Frozen<Inventory>>, store.InMemory, InventoryIndexes> =
    store.Table(),
  pub samples: store.Table<Text, Private<Sample>> = store.Table(),
  // By audit and line's index. A row isn't Private, since it says little more than its key does.
  pub picks: Picks = store.Table(),
  pub findings: store.Table<FindingKey, Private<Finding>, store.InMemory, FindingIndexes> =
    store.Table(),
  pub reports: store.Table<Text, Private<Report>> = store.Table(),
}

pub State is store.Tables

pub const database = saved_state.Database<State>.new()

pub fn State.stage(self, id: Str) -> Stage {
  if @reports.has(id) { :reported } else if @samples.has(id) { :testing } else { :planning }
}

pub fn State.check_stage(self, id: Str, wanted: Stage) {
  match @stage(id) {
    stage if stage == wanted => {}
    :planning => fail error.conflict("The sample hasn't been drawn yet.", code: "not_drawn")
    :testing => fail error.conflict("The sample has already been drawn.", code: "already_drawn")
    :reported => fail error.conflict("The report has been issued.", code: "already_reported")
  }
}

pub State is saved_state.Stored {
  keeps_members = true

  // A `keeps_rule` is proved, and also checked on every write. A `guard_rule` is only checked. The
  // rules under `if not tx.skips_proof` are only proved, and never run. A client hears of the first
  // rule that's broken, so the order matters.
  fn rules(before: State, after: State, edit tx: Tx) {
    // A new table won't compile until it's listed here.
    State { audits: _, seats: _, inventories: _, samples: _, picks: _, findings: _, reports: _ } =
      after

    // This rule covers every table. The parts' rules are only proved of the routes because this
    // function also has a `proved require` of its own.
    kept_auditor =
      tx.keeps_rule("only its auditor changes an audit", is_by_auditor(before, after, tx.user_id))
    proved require kept_auditor

    audit_rules(before, after, edit tx)
    name_rules(before, after, edit tx)
    sample_rules(before, after, edit tx)
    finding_rules(before, after, edit tx)
    extra_line_rules(before, after, tx)
    report_rules(before, after, edit tx)
    listed_draw_rules(before, after, tx)
    quota_rules(before, after, edit tx)
  }
}

fn is_by_auditor(before: State, after: State, member: Str) -> Bool {
  after.audits.all_changes(before.audits, (id, was, _) => {
    if was is none { after.is_auditor(member, id) } else { before.is_auditor(member, id) }
  })
    and after.inventories.all_changes(
      before.inventories,
      (id, _, _) => before.is_auditor(member, id),
    )
    and after.samples.all_changes(before.samples, (id, _, _) => before.is_auditor(member, id))
    and after.picks.all_changes(before.picks, ((id, _), _, _) => before.is_auditor(member, id))
    and after.findings.all_changes(
      before.findings,
      ((id, _, _), _, _) => before.is_auditor(member, id),
    )
    and after.reports.all_changes(before.reports, (id, _, _) => before.is_auditor(member, id))
}

// Some rules are only proved of a state that has these two properties, which every change keeps.
pub proof fn new_state_is_valid() {
  claim State {}.samples_are_exact() and State {}.findings_are_numbered()
}
