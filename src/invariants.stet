// The rules that `State.rules` has every change prove, but doesn't test. None of this runs, so it
// can read whole inventories and Private rows.
part of state

pub proof fn new_state_is_valid() {
  claim State {}.samples_are_exact() and State {}.findings_are_numbered()
}

// The sampled lines are just those that the recorded plan selects from the stored inventory.
spec fn State.samples_are_exact(self) -> Bool {
  every id: Text {
    every index: Size { @sampled_as(id, index) == @planned_as(id, index) }
  }
}

spec fn State.sampled_as(self, id: Text, index: Size) -> Selection? {
  if @picks.row((id, index)) is some(:sampled(selection)) { selection } else { none }
}

spec fn State.planned_as(self, id: Text, index: Size) -> Selection? {
  (try @sample_of(id)).plan.selection(try @line_at(id, index))
}

// A line's findings count from 1 with no gaps, so the one whose number is their count is the
// latest.
spec fn State.findings_are_numbered(self) -> Bool {
  every key: FindingKey {
    (@findings.row(key) is not none) == (1 <= key.2 <= @findings.count_in(:under((key.0, key.1))))
  }
}

// A new finding is assessed from its own evidence, the stored line and the audit's period.
spec fn assesses_findings(before: State, after: State) -> Bool {
  every key: FindingKey {
    if before.findings.row(key) is none and after.findings.row(key) is not none {
      after.finding_at(key) is some(finding)
        and before.audit_of(key.0) is some(audit)
        and before.line_at(key.0, key.1) is some(line)
        and evidence.assess(line, finding.evidence, audit.period) == finding.assessment
    }
  }
}

// A new extra line comes with a new error in a similar line, which had added none before.
spec fn only_errors_widen(before: State, after: State) -> Bool {
  every id: Text {
    every index: Size {
      if before.picks.row((id, index)) is none
          and after.picks.row((id, index)) is some(:extra(cause)) {
        any revision: Int { is_new_error(before, after, (id, cause, revision)) }
          and not has_extra(before.picks, id, cause)
          and before.inventory_of(id) is some(laid)
          and widening.is_similar(laid, cause, index)
      }
    }
  }
}

// An error is saved along with its extra lines, unless an earlier error in that line added them.
spec fn every_error_widens(before: State, after: State) -> Bool {
  every key: FindingKey {
    (id, cause, _) = key
    if is_new_error(before, after, key) and not has_extra(before.picks, id, cause) {
      before.inventory_of(id) is some(laid)
        and any extra: List<Size> { is_widened(after.picks, id, laid, cause, extra) }
    }
  }
}

spec fn is_new_error(before: State, after: State, key: FindingKey) -> Bool {
  before.findings.row(key) is none
    and after.finding_at(key) is some(finding)
    and finding.assessment.is_error()
}

spec fn State.audit_of(self, id: Text) -> Audit? {
  (try @audits.row(id)).read(private_rows.read_as(id))
}

pub spec fn State.inventory_of(self, id: Text) -> Frozen<Inventory>? {
  (try @inventories.row(id)).read(private_rows.read_as(id))
}

pub spec fn State.line_at(self, id: Text, index: Size) -> Line? {
  (try @inventory_of(id)).lines.get(index)
}

pub spec fn State.sample_of(self, id: Text) -> Sample? {
  (try @samples.row(id)).read(private_rows.read_as(id))
}

pub spec fn State.finding_at(self, key: FindingKey) -> Finding? {
  (try @findings.row(key)).read(private_rows.read_as(key.0))
}
