// Who may do what. An audit's auditor and its partner both see all of it, and only the auditor
// changes it. To anyone else it doesn't exist.
import error
import server/http
import server/private_rows { Private, Reader }
import server/saved_state { Tx }
import ./inventory { Inventory }
import ./report { Report }
import ./state { Audit, Finding, Sample, State }

// The right to read one audit's rows.
pub check Viewer { reader: Reader }

pub fn viewer_for(state: State, caller: http.SignedIn<Text>, id: Str) -> Viewer {
  claim succeeds == (state.role(caller.id, id) is not none)
  claim if succeeds { result.reader.owner == id }

  _ = error.found(state.role(caller.id, id))
  Viewer { reader: private_rows.read_as(id) }
}

// Each change to an existing audit begins here.
pub fn auditor_for(state: State, tx: Tx, id: Str) -> Viewer {
  claim succeeds == (state.role(tx.user_id, id) == :auditor)
  claim if succeeds { result.reader.owner == id }

  if error.found(state.role(tx.user_id, id)) is not :auditor {
    fail error.forbidden("Only the auditor can change an audit.", code: "not_auditor")
  }

  Viewer { reader: private_rows.read_as(id) }
}

pub fn Viewer.audit_id(self) -> Str { @reader.owner }

pub fn Viewer.open<T>(self, stored: Private<T>) -> read T {
  stored.read(@reader) else panic("a row is only looked up under its own audit")
}

pub fn Viewer.audit(self, state: State) -> Audit {
  @open(state.audits.get(@audit_id()) else panic("a seat's audit exists"))
}

// It has no lines until the auditor loads some.
pub fn Viewer.inventory(self, state: State) -> Frozen<Inventory> {
  @open(state.inventories.get(@audit_id()) else return Frozen.of(Inventory.empty()))
}

pub fn Viewer.sample(self, state: State) -> Sample? { @open(try state.samples.get(@audit_id())) }

pub fn Viewer.latest_finding(self, state: State, index: Size) -> Finding? {
  count = state.findings.count_under((@audit_id(), index))
  @open(try state.findings.get((@audit_id(), index, count)))
}

pub fn Viewer.report(self, state: State) -> Report? { @open(try state.reports.get(@audit_id())) }
