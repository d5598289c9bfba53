// An audit's own row, and the seats that give its two people their roles.
part of state

// `auditor` and `partner` are members' names.
pub data Audit {
  client: ClientName,
  period: Period,
  auditor: Text,
  partner: Text,
  opened_at: Moment,
  // The name that its report was issued with. It's none until a correction follows the report.
  reported_client: ClientName? = none,
  // The names that were replaced after its draw, each in one spelling.
  former_clients: List<ClientName> = [],
}

pub type Role = auditor | partner

pub data SeatIndexes { audit: store.Index<Text>, auditor: store.Index<Text> }

pub SeatIndexes is store.Indexes<(Text, Text), Role> {
  fn add_keys(edit self, key: (Text, Text), role: Role) {
    (member, audit) = key
    @audit.add(audit)
    if role is :auditor { @auditor.add(member) }
  }
}

pub fn State.role(self, member: Str, audit: Str) -> Role? { @seats.get((member, audit)) }

fn State.is_auditor(self, member: Str, id: Str) -> Bool { @role(member, id) == :auditor }

pub fn State.audits_by(self, auditor: Str) -> List<Text> {
  claim result.all_distinct(id => id)
  claim every id: Text { result.has(id) == (@seats.row((auditor, id)) == :auditor) }

  @seats.all_with_key(it => it.auditor, auditor).keys().map(((_, id)) => id)
}

pub fn State.open_audit(edit self, id: Str, take audit: Audit, auditor: Str, partner: Str) {
  @audits.insert(id, Private(id, audit))
  @seats.insert((auditor, id), :auditor)
  @seats.insert((partner, id), :partner)
}

pub fn State.discard_audit(edit self, id: Str) {
  @audits.remove(id)
  @inventories.remove(id)
  for key in @seats.all_with_key(it => it.audit, id).keys() { @seats.remove(key) }
}

fn audit_rules(before: State, after: State, edit tx: Tx) {
  kept_opening = tx.keeps_rule(
    "an audit's period and people never change",
    keeps_seats(before, after)
      and all_audit_edits(before, after, private_rows.read_as, (_, was, now) => {
        Audit { client, reported_client, former_clients, .. } = was
        Audit { ..now, client, reported_client, former_clients } == was
      }),
  )
  proved require kept_opening

  kept_opener = tx.keeps_rule(
    "an audit's only auditor is the member who opens it",
    after.seats.all_changes(
      before.seats,
      ((member, _), _, now) => now != :auditor or member == tx.user_id,
    ),
  )
  proved require kept_opener
}

fn keeps_seats(before: State, after: State) -> Bool {
  after.seats.all_changes(before.seats, ((_, id), _, now) => {
    if now is none {
      not after.audits.has(id)
    } else {
      after.audits.has(id) and not before.audits.has(id)
    }
  })
}

// Tests each audit that was changed, but not opened or discarded. The caller supplies the readers,
// so that a route can't use this to see an audit.
fn all_audit_edits(
  before: State,
  after: State,
  reader_for: fn(Str) -> Reader,
  rule: fn(Str, Audit, Audit) -> Bool,
) -> Bool {
  after.audits.all_changes(before.audits, (id, old_row, new_row) => {
    reader = reader_for(id)
    match (old_row, new_row) {
      (some(first), some(last)) =>
        first.read(reader) is some(was) and last.read(reader) is some(now) and rule(id, was, now)
      else => true
    }
  })
}
