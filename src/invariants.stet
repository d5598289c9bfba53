// The rules that `State.rules` has every change prove, but doesn't test. None of this runs, so it
// can read whole inventories and Private rows.
part of state

// Any text that code can hold. A proof's own texts have no limit, so they can't be a table's keys.
pub type AuditId = Text where it.size <= 1 << 48

pub proof fn new_state_is_valid() {
  claim State {}.samples_are_exact() and State {}.findings_are_numbered()
}

// A new report's figures come from the stored inventory, interval, terms, picks and latest
// findings.
spec fn reports_are_true(before: State, after: State) -> Bool {
  every id: Text {
    if before.reports.row(id) is none and after.reports.row(id) is not none {
      after.report_of(id) is some(issued) and before.is_true_report(id, issued)
    }
  }
}

pub spec fn State.is_true_report(self, id: AuditId, issued: Report) -> Bool {
  opaque
  @inventory_of(id) is some(inventory)
    and @sample_of(id) is some(sample)
    and any outcomes: List<Outcome> {
      @are_outcomes(id, inventory, outcomes)
        and report.is_report_of(issued, inventory, sample.draw.interval, outcomes)
        and report.is_concluded_from(issued, sample.draw.interval, sample.terms, outcomes)
    }
}

// There's exactly one outcome for each pick.
pub spec fn State.are_outcomes(
  self,
  id: AuditId,
  inventory: Inventory,
  outcomes: [Outcome],
) -> Bool {
  opaque
  any keys: List<(Text, Size)> {
    @are_pick_keys(id, keys)
      and outcomes.size == keys.size
      and every i, key in keys { @is_outcome(key, inventory, outcomes[i]) }
  }
}

pub spec fn State.are_pick_keys(self, id: AuditId, keys: [(Text, Size)]) -> Bool {
  keys.all_distinct(key => key) and every key: (Text, Size) {
    keys.has(key) == (key.0 == id and @picks.row(key) is not none)
  }
}

pub spec fn State.is_outcome(
  self,
  key: (Text, Size),
  inventory: Inventory,
  outcome: Outcome,
) -> Bool {
  (id, index) = key
  @picks.row(key) == outcome.pick
    and inventory.lines.get(index)?.claimed == outcome.claimed
    and @latest_finding(id, index)?.assessment == outcome.assessment
}

// Whatever the rules for a conclusion are, a new report's doesn't mislead the partner.
spec fn reports_are_prudent(before: State, after: State) -> Bool {
  every id: Text {
    if before.reports.row(id) is none and after.report_of(id) is some(issued) {
      before.is_prudent_report(id, issued)
    }
  }
}

pub spec fn State.is_prudent_report(self, id: AuditId, issued: Report) -> Bool {
  opaque
  @sample_of(id) is some(sample) and report.is_prudent(issued, sample.terms)
}

// No report is issued while a stored line of at least the interval has no finding.
spec fn reports_cover_large_lines(before: State, after: State) -> Bool {
  every id: Text {
    every index: Size {
      if before.reports.row(id) is none
          and after.reports.row(id) is not none
          and before.line_at(id, index) is some(line) {
        before.sample_of(id) is some(sample)
          and (line.claimed < sample.draw.interval or before.latest_finding(id, index) is not none)
      }
    }
  }
}

// A new report lists the other draws as they stood when it was issued.
spec fn reports_list_other_draws(before: State, after: State) -> Bool {
  every id: Text {
    if before.reports.row(id) is none and after.reports.row(id) is not none {
      after.report_of(id)?.other_draws is some(listed) and before.are_other_draws(id, listed)
    }
  }
}

// Each is listed once, with the earliest draw first and a tie going by id, and nothing else is.
pub spec fn State.are_other_draws(self, id: AuditId, listed: [OtherDraw]) -> Bool {
  opaque
  every item in listed { @is_other_draw(id, item.id) and @describes_draw(item) }
    and every other: Text {
      if @is_other_draw(id, other) {
        any item in listed { item.id == other }
      }
    }
    and every j in 0..listed.size {
      every i in 0..j {
        listed[i].drawn_at < listed[j].drawn_at
          or (listed[i].drawn_at == listed[j].drawn_at and listed[i].id < listed[j].id)
      }
    }
}

pub spec fn State.is_other_draw(self, id: AuditId, other: AuditId) -> Bool {
  other != id
    and @sample_of(other) is not none
    and @seats_match(id, other)
    and @subjects_match(id, other)
}

// Their periods share a day, and they have had the same client's name or claim the same kilograms.
pub spec fn State.subjects_match(self, id: AuditId, other: AuditId) -> Bool {
  opaque
  @audit_of(id) is some(ours)
    and @audit_of(other) is some(theirs)
    and max(ours.period.from.day_number(), theirs.period.from.day_number())
      <= min(ours.period.to.day_number(), theirs.period.to.day_number())
    and (clients_match(ours, theirs)
      or (@inventory_of(id)?.total else 0) == (@inventory_of(other)?.total else 0))
}

// This audit's auditor is the other's auditor, and its partner is the other's partner.
pub spec fn State.seats_match(self, id: AuditId, other: AuditId) -> Bool {
  every member: Text {
    @seats.row((member, id)) is none or @seats.row((member, other)) == @seats.row((member, id))
  }
}

pub spec fn State.describes_draw(self, item: OtherDraw) -> Bool {
  @sample_of(item.id)?.drawn_at == item.drawn_at and @is_error_count(item.id, item.errors)
}

// This many of the audit's lines have an error as their latest finding.
pub spec fn State.is_error_count(self, id: AuditId, count: Int) -> Bool {
  opaque
  any keys: List<FindingKey> {
    keys.size == count
      and keys.all_distinct(key => key)
      and every key: FindingKey { keys.has(key) == (key.0 == id and @is_latest_error(key)) }
  }
}

pub spec fn State.is_latest_error(self, key: FindingKey) -> Bool {
  key.2 == @findings.count_in(:under((key.0, key.1)))
    and @finding_at(key) is some(finding)
    and not finding.assessment.faults.is_empty()
}

// Whoever can read a new report can also see each audit that it mentions.
spec fn reports_keep_secrets(before: State, after: State) -> Bool {
  every id: Text {
    if before.reports.row(id) is none and after.report_of(id)?.other_draws is some(listed) {
      before.readers_can_see(id, listed)
    }
  }
}

pub spec fn State.readers_can_see(self, id: AuditId, listed: [OtherDraw]) -> Bool {
  opaque
  every item in listed {
    every member: Text {
      @seats.row((member, id)) is none or @seats.row((member, item.id)) is not none
    }
  }
}

spec fn State.audit_of(self, id: AuditId) -> Audit? {
  (try @audits.row(id)).read(private_rows.read_as(id))
}

pub spec fn State.inventory_of(self, id: AuditId) -> Frozen<Inventory>? {
  (try @inventories.row(id)).read(private_rows.read_as(id))
}

spec fn State.line_at(self, id: AuditId, index: Size) -> Line? {
  (try @inventory_of(id)).lines.get(index)
}

spec fn State.sample_of(self, id: AuditId) -> Sample? {
  (try @samples.row(id)).read(private_rows.read_as(id))
}

spec fn State.finding_at(self, key: FindingKey) -> Finding? {
  (try @findings.row(key)).read(private_rows.read_as(key.0))
}

pub spec fn State.latest_finding(self, id: AuditId, index: Size) -> Finding? {
  @finding_at((id, index, try Size.of(@findings.count_in(:under((id, index))))))
}

spec fn State.report_of(self, id: AuditId) -> Report? {
  (try @reports.row(id)).read(private_rows.read_as(id))
}
