// How a claim reads a stored row. None of this runs, so it can read Private rows.
part of state

// Any text that code can hold. A proof's own texts have no limit, so they can't be a table's keys.
pub type AuditId = Text where it.size <= 1 << 48

spec fn State.audit_of(self, id: AuditId) -> Audit? {
  (try @audits.row(id)).read(private_rows.read_as(id))
}

pub spec fn State.inventory_of(self, id: AuditId) -> Frozen<Inventory>? {
  (try @inventories.row(id)).read(private_rows.read_as(id))
}

spec fn State.line_at(self, id: AuditId, index: Size) -> Line? {
  (try @inventory_of(id)).lines.get(index)
}

spec fn State.sample_of(self, id: AuditId) -> Sample? {
  (try @samples.row(id)).read(private_rows.read_as(id))
}

spec fn State.finding_at(self, key: FindingKey) -> Finding? {
  (try @findings.row(key)).read(private_rows.read_as(key.0))
}

pub spec fn State.latest_finding(self, id: AuditId, index: Size) -> Finding? {
  @finding_at((id, index, try Size.of(@findings.count_in(:under((id, index))))))
}

spec fn State.report_of(self, id: AuditId) -> Report? {
  (try @reports.row(id)).read(private_rows.read_as(id))
}
