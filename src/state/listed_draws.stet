// Which other draws a report has to list. src/other_draws.stet finds them, and is proved against
// these definitions.
part of state

// Whether this audit's auditor and partner have the same roles in the other. They can then both see
// it, so this one's report may mention it.
pub fn State.has_same_people(self, id: Str, other: Str) -> Bool {
  claim result == @seats_match(id, other)

  @seats
    .all_with_key(it => it.audit, id)
    .keys()
    .all(((member, _)) => @role(member, other) == @role(member, id))
}

fn listed_draw_rules(before: State, after: State, tx: Tx) {
  if not tx.skips_proof {
    proved require reports_keep_secrets(before, after)
    proved require reports_list_other_draws(before, after)
  }
}

// A new report lists the other draws as they stood when it was issued.
spec fn reports_list_other_draws(before: State, after: State) -> Bool {
  every id: Text {
    if before.reports.row(id) is none and after.reports.row(id) is not none {
      after.report_of(id)?.other_draws is some(listed) and before.are_other_draws(id, listed)
    }
  }
}

// Each is listed once, with the earliest draw first and a tie going by id, and nothing else is.
pub spec fn State.are_other_draws(self, id: AuditId, listed: [OtherDraw]) -> Bool {
  opaque
  every item in listed { @is_other_draw(id, item.id) and @describes_draw(item) }
    and every other: Text {
      if @is_other_draw(id, other) {
        any item in listed { item.id == other }
      }
    }
    and every j in 0..listed.size {
      every i in 0..j {
        listed[i].drawn_at < listed[j].drawn_at
          or (listed[i].drawn_at == listed[j].drawn_at and listed[i].id < listed[j].id)
      }
    }
}

pub spec fn State.is_other_draw(self, id: AuditId, other: AuditId) -> Bool {
  other != id
    and @sample_of(other) is not none
    and @seats_match(id, other)
    and @subjects_match(id, other)
}

// Their periods share a day, and they have had the same client's name or claim the same kilograms.
pub spec fn State.subjects_match(self, id: AuditId, other: AuditId) -> Bool {
  opaque
  @audit_of(id) is some(ours)
    and @audit_of(other) is some(theirs)
    and max(ours.period.from.day_number(), theirs.period.from.day_number())
      <= min(ours.period.to.day_number(), theirs.period.to.day_number())
    and (clients_match(ours, theirs)
      or (@inventory_of(id)?.total else 0) == (@inventory_of(other)?.total else 0))
}

// This audit's auditor is the other's auditor, and its partner is the other's partner.
pub spec fn State.seats_match(self, id: AuditId, other: AuditId) -> Bool {
  every member: Text {
    @seats.row((member, id)) is none or @seats.row((member, other)) == @seats.row((member, id))
  }
}

pub spec fn State.describes_draw(self, item: OtherDraw) -> Bool {
  @sample_of(item.id)?.drawn_at == item.drawn_at and @is_error_count(item.id, item.errors)
}

// This many of the audit's lines have an error as their latest finding.
pub spec fn State.is_error_count(self, id: AuditId, count: Int) -> Bool {
  opaque
  any keys: List<FindingKey> {
    keys.size == count
      and keys.all_distinct(key => key)
      and every key: FindingKey { keys.has(key) == (key.0 == id and @is_latest_error(key)) }
  }
}

pub spec fn State.is_latest_error(self, key: FindingKey) -> Bool {
  key.2 == @findings.count_in(:under((key.0, key.1)))
    and @finding_at(key) is some(finding)
    and not finding.assessment.faults.is_empty()
}

// Whoever can read a new report can also see each audit that it mentions.
spec fn reports_keep_secrets(before: State, after: State) -> Bool {
  every id: Text {
    if before.reports.row(id) is none and after.report_of(id)?.other_draws is some(listed) {
      before.readers_can_see(id, listed)
    }
  }
}

pub spec fn State.readers_can_see(self, id: AuditId, listed: [OtherDraw]) -> Bool {
  opaque
  every item in listed {
    every member: Text {
      @seats.row((member, id)) is none or @seats.row((member, item.id)) is not none
    }
  }
}
