// The stored data, and the rules that every change to it has to pass.
import server/private_rows { Private }
import server/saved_state { Tx }
import server/store
import ./inventory { Inventory }
import ./period { Period }

pub type ClientName = Text where 1 <= it.size <= 200 and not it.is_blank()

// `auditor` and `partner` are members' names.
pub data Audit {
  client: ClientName,
  period: Period,
  auditor: Text,
  partner: Text,
  opened_at: Moment,
}

pub type Role = auditor | partner

pub data SeatIndexes { audit: store.Index<Text>, auditor: store.Index<Text> }

pub SeatIndexes is store.Indexes<(Text, Text), Role> {
  fn add_keys(edit self, key: (Text, Text), role: Role) {
    (member, audit) = key
    @audit.add(audit)
    if role is :auditor { @auditor.add(member) }
  }
}

// The owner of each Private row is its audit's id.
pub type State {
  pub audits: store.Table<Text, Private<Audit>> = store.Table(),
  // By member and audit.
  pub seats: store.Table<(Text, Text), Role, store.InMemory, SeatIndexes> = store.Table(),
  // An inventory is one row, since it's only ever replaced whole.
  pub inventories: store.Table<Text, Private<Frozen<Inventory>>> = store.Table(),
}

pub State is store.Tables

pub const database = saved_state.Database<State>.new()

pub fn State.role(self, member: Str, audit: Str) -> Role? { @seats.get((member, audit)) }

pub fn State.open_audit(edit self, id: Str, take audit: Audit, auditor: Str, partner: Str) {
  @audits.insert(id, Private(id, audit))
  @seats.insert((auditor, id), :auditor)
  @seats.insert((partner, id), :partner)
}

pub fn State.discard_audit(edit self, id: Str) {
  @audits.remove(id)
  @inventories.remove(id)
  for key in @seats.all_with_key(it => it.audit, id).keys() { @seats.remove(key) }
}

const max_audits_per_auditor = 1_000

pub State is saved_state.Stored {
  keeps_members = true

  fn rules(before: State, after: State, edit tx: Tx) {
    // A new table won't compile until it's listed here.
    State { audits, seats, inventories } = after

    terms_are_fixed = audits.all_changes(before.audits, (_, was, now) => was is none or now is none)
    tx.guard_rule("an audit's terms never change", terms_are_fixed)

    by_auditor = audits.all_changes(before.audits, (id, was, _) => {
      (if was is none { after.role(tx.user_id, id) } else { before.role(tx.user_id, id) })
        == :auditor
    })

    tx.guard_rule("only its auditor opens or discards an audit", by_auditor)

    people_are_fixed = seats.all_changes(before.seats, ((_, id), _, now) => {
      if now is none { not audits.has(id) } else { audits.has(id) and not before.audits.has(id) }
    })

    tx.guard_rule("an audit's people never change", people_are_fixed)

    loaded_by_auditor = inventories.all_changes(
      before.inventories,
      (id, _, _) => before.role(tx.user_id, id) == :auditor,
    )
    tx.guard_rule("only its auditor changes an inventory", loaded_by_auditor)

    tx.guard_rule(
      "an auditor has at most 1,000 audits",
      seats.count_by(it => it.auditor, tx.user_id) <= max_audits_per_auditor,
      message: "You have too many audits.",
    )
  }
}
