// An audit's final report, and what its figures have to come from.
part of state

pub fn State.add_report(edit self, id: Str, take issued: Report) {
  claim if (old self).is_true_report(id, issued) { reports_are_true(old self, self) }
  claim if (old self).is_prudent_report(id, issued) { reports_are_prudent(old self, self) }
  claim if issued.other_draws is some(listed) and (old self).are_other_draws(id, listed) {
    reports_list_other_draws(old self, self)
  }

  claim if issued.other_draws is some(listed) and (old self).readers_can_see(id, listed) {
    reports_keep_secrets(old self, self)
  }

  @reports.insert(id, Private(id, issued))
}

fn report_rules(before: State, after: State, edit tx: Tx) {
  kept_reports = tx.keeps_rule("a report and its findings are final", keeps_reports(before, after))
  proved require kept_reports

  tx.guard_rule("a report waits until every pick is examined", reports_are_complete(before, after))

  if not tx.skips_proof {
    proved require if before.samples_are_exact() { reports_are_true(before, after) }
    proved require if before.samples_are_exact() { reports_cover_large_lines(before, after) }
    proved require reports_are_prudent(before, after)
  }
}

fn keeps_reports(before: State, after: State) -> Bool {
  after.reports.all_old_rows(before.reports, _ => false)
    and after.findings.all_changes(before.findings, ((id, _, _), _, _) => not after.reports.has(id))
}

fn reports_are_complete(before: State, after: State) -> Bool {
  after.reports.all_changes(
    before.reports,
    (id, _, _) => after.samples.has(id) and after.unexamined_count(id) == 0,
  )
}

// A new report's figures come from the stored inventory, interval, terms, picks and latest
// findings.
spec fn reports_are_true(before: State, after: State) -> Bool {
  every id: Text {
    if before.reports.row(id) is none and after.reports.row(id) is not none {
      after.report_of(id) is some(issued) and before.is_true_report(id, issued)
    }
  }
}

pub spec fn State.is_true_report(self, id: AuditId, issued: Report) -> Bool {
  opaque
  @inventory_of(id) is some(inventory)
    and @sample_of(id) is some(sample)
    and any outcomes: List<Outcome> {
      @are_outcomes(id, inventory, outcomes)
        and report.is_report_of(issued, inventory, sample.draw.interval, outcomes)
        and report.is_concluded_from(issued, sample.draw.interval, sample.terms, outcomes)
    }
}

// There's exactly one outcome for each pick.
pub spec fn State.are_outcomes(
  self,
  id: AuditId,
  inventory: Inventory,
  outcomes: [Outcome],
) -> Bool {
  opaque
  any keys: List<(Text, Size)> {
    @are_pick_keys(id, keys)
      and outcomes.size == keys.size
      and every i, key in keys { @is_outcome(key, inventory, outcomes[i]) }
  }
}

pub spec fn State.are_pick_keys(self, id: AuditId, keys: [(Text, Size)]) -> Bool {
  keys.all_distinct(key => key) and every key: (Text, Size) {
    keys.has(key) == (key.0 == id and @picks.row(key) is not none)
  }
}

pub spec fn State.is_outcome(
  self,
  key: (Text, Size),
  inventory: Inventory,
  outcome: Outcome,
) -> Bool {
  (id, index) = key
  @picks.row(key) == outcome.pick
    and inventory.lines.get(index)?.claimed == outcome.claimed
    and @latest_finding(id, index)?.assessment == outcome.assessment
}

// No report is issued while a stored line of at least the interval has no finding.
spec fn reports_cover_large_lines(before: State, after: State) -> Bool {
  every id: Text {
    every index: Size {
      if before.reports.row(id) is none
          and after.reports.row(id) is not none
          and before.line_at(id, index) is some(line) {
        before.sample_of(id) is some(sample)
          and (line.claimed < sample.draw.interval or before.latest_finding(id, index) is not none)
      }
    }
  }
}

// Whatever the rules for a conclusion are, a new report's doesn't mislead the partner.
spec fn reports_are_prudent(before: State, after: State) -> Bool {
  every id: Text {
    if before.reports.row(id) is none and after.report_of(id) is some(issued) {
      before.is_prudent_report(id, issued)
    }
  }
}

pub spec fn State.is_prudent_report(self, id: AuditId, issued: Report) -> Bool {
  opaque
  @sample_of(id) is some(sample) and report.is_prudent(issued, sample.terms)
}
