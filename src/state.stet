// The stored data, and the rules that every change to it has to pass.
import server/private_rows { Private }
import server/saved_state { Tx }
import server/store
import ./period { Period }

pub type ClientName = Text where 1 <= it.size <= 200 and not it.is_blank()

// `auditor` and `partner` are members' names.
pub data Audit {
  client: ClientName,
  period: Period,
  auditor: Text,
  partner: Text,
  opened_at: Moment,
}

// The owner of each Private row is its audit's id.
pub type State { pub audits: store.Table<Text, Private<Audit>> = store.Table() }
pub State is store.Tables

pub const database = saved_state.Database<State>.new()

pub State is saved_state.Stored {
  keeps_members = true

  fn rules(before: State, after: State, edit tx: Tx) {
    // A new table won't compile until it's listed here.
    State { audits } = after

    terms_are_fixed = audits.all_changes(before.audits, (_, was, now) => was is none or now is none)
    tx.guard_rule("an audit's terms never change", terms_are_fixed)
  }
}
