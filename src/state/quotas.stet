// How much one auditor may store.
part of state

pub data InventoryIndexes { lines: store.Index<Text> }

pub InventoryIndexes is store.Indexes<Text, Private<Frozen<Inventory>>> {
  fn add_keys(edit self, audit: Text, stored: Private<Frozen<Inventory>>) {
    @lines.add_amount(audit, stored.read_for_index(@lines).lines.size)
  }
}

fn quota_rules(before: State, after: State, edit tx: Tx) {
  tx.guard_rule(
    "an auditor has at most 1,000 audits",
    after.seats.count_by(it => it.auditor, tx.user_id) <= 1_000,
    message: "You have too many audits.",
  )

  // Every row is in memory and a drawn audit is never removed, so these two keep one auditor from
  // filling the server. Picks need no limit, since a line has at most one.
  tx.guard_rule(
    "an auditor has at most 500,000 lines",
    keeps_quota(before, after, 500_000, state => state.line_count(tx.user_id)),
    message: "Your audits have too many lines in all.",
  )

  tx.guard_rule(
    "an auditor has at most 100,000 findings",
    keeps_quota(before, after, 100_000, state => state.finding_count(tx.user_id)),
    message: "Your audits have too many findings in all.",
  )
}

// An auditor whose rows are older than a limit may be over it, and can still do what adds nothing.
fn keeps_quota(before: State, after: State, limit: Int, used: fn(State) -> Int) -> Bool {
  used(after) <= limit or used(after) <= used(before)
}

fn State.line_count(self, auditor: Str) -> Int {
  @audits_by(auditor).sum(id => @inventories.sum_by(it => it.lines, id))
}

fn State.finding_count(self, auditor: Str) -> Int {
  @audits_by(auditor).sum(id => @findings.count_under(id))
}
