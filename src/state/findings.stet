// What the auditor found in each picked line's evidence.
part of state

pub type Note = Text where it.size <= 2_000
pub data Finding { evidence: Evidence, note: Note, assessment: Assessment, recorded_at: Moment }

// An audit, a line's index, and which of that line's findings this is, counting from 1.
pub type FindingKey = (Text, Size, Int)

pub data FindingIndexes { first_in_audit: store.Index<Text> }

pub FindingIndexes is store.Indexes<FindingKey, Private<Finding>> {
  fn add_keys(edit self, key: FindingKey, _finding: Private<Finding>) {
    (audit, _, revision) = key
    if revision == 1 { @first_in_audit.add(audit) }
  }
}

pub fn State.add_finding(edit self, id: Str, index: Size, take finding: Finding) {
  claim if (old self).findings_are_numbered() { @findings_are_numbered() }
  claim @latest_finding(id, index) == finding

  revision = @findings.count_under((id, index)) + 1
  @findings.insert((id, index, revision), Private(id, finding))
}

pub fn State.unexamined_count(self, id: Str) -> Int {
  @picks.count_under(id) - @findings.count_by(it => it.first_in_audit, id)
}

fn finding_rules(before: State, after: State, edit tx: Tx) {
  kept_findings = tx.keeps_rule(
    "findings are on picked lines, and are never changed or lost",
    keeps_findings(before, after),
  )
  proved require kept_findings

  tx.guard_rule(
    "a line has at most 100 findings",
    after.findings.all_changes(before.findings, ((_, _, revision), _, _) => revision <= 100),
    message: "This line has too many findings.",
  )

  if not tx.skips_proof {
    proved require if before.findings_are_numbered() { after.findings_are_numbered() }
    proved require assesses_findings(before, after)
  }
}

fn keeps_findings(before: State, after: State) -> Bool {
  after.findings.all_changes(
    before.findings,
    ((id, index, _), was, _) => was is none and before.picks.has((id, index)),
  )
}

// A line's findings count from 1 with no gaps, so the one whose number is their count is the
// latest.
spec fn State.findings_are_numbered(self) -> Bool {
  every key: FindingKey {
    (@findings.row(key) is not none) == (1 <= key.2 <= @findings.count_in(:under((key.0, key.1))))
  }
}

// A new finding is assessed from its own evidence, the stored line and the audit's period.
spec fn assesses_findings(before: State, after: State) -> Bool {
  every key: FindingKey {
    if before.findings.row(key) is none and after.findings.row(key) is not none {
      after.finding_at(key) is some(finding)
        and before.audit_of(key.0) is some(audit)
        and before.line_at(key.0, key.1) is some(line)
        and evidence.assess(line, finding.evidence, audit.period) == finding.assessment
    }
  }
}
