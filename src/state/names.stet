// A client's name: how it's corrected, and which names an audit is known by.
part of state

pub type ClientName = Text where 1 <= it.size <= 200 and not it.is_blank()

pub fn Audit.client_in_report(self) -> ClientName { @reported_client else @client }

// `audit` is the row that's stored under `id`.
pub fn State.correct_client(edit self, id: Str, audit: Audit, client: ClientName) {
  claim if (old self).audit_of(id) == audit { @audit_of(id)?.client == client }
  claim if client == audit.client { @audits.row(id) == (old self).audits.row(id) }

  if client == audit.client { return }
  reported_client = if @reports.has(id) { some(audit.client_in_report()) } else { none }
  var corrected = Audit { ..audit, client, reported_client }
  replaced = spelling.name_key(audit.client)
  if @samples.has(id) and audit.former_clients.all(name => spelling.name_key(name) != replaced) {
    corrected.former_clients.push(audit.client)
  }

  @audits.put(id, Private(id, corrected))
}

// The key of each name that it has had from its draw on.
fn Audit.name_keys(self) -> Set<Text> {
  claim every key: Text { result.has(key) == @is_known_as(key) }

  var keys = Set.of([spelling.name_key(@client)])
  for done, name in @former_clients {
    invariant every key: Text {
      keys.has(key)
        == (has_key(@client, key) or any i in 0..done { has_key(@former_clients[i], key) })
    }

    keys.add(spelling.name_key(name))
  }

  keys
}

pub fn Audit.shares_name_with(self, other: Audit) -> Bool {
  claim result == clients_match(self, other)

  @name_keys().has_any(other.name_keys())
}

pub spec fn clients_match(one: Audit, other: Audit) -> Bool {
  any key: Text { one.is_known_as(key) and other.is_known_as(key) }
}

spec fn Audit.is_known_as(self, key: Text) -> Bool {
  has_key(@client, key) or any name in @former_clients { has_key(name, key) }
}

// A rule's calls have to return, and the prover doesn't know that `name_key` does.
spec fn has_key(name: ClientName, key: Text) -> Bool {
  if spelling.name_key(name) returns found { found == key }
}

fn name_rules(before: State, after: State, edit tx: Tx) {
  kept_name = tx.keeps_rule(
    "a report keeps the client's name that it was issued with",
    all_audit_edits(before, after, private_rows.read_as, (id, was, now) => {
      expected = if before.reports.has(id) { was.client_in_report() } else { now.client }
      now.client_in_report() == expected
    }),
  )
  proved require kept_name

  tx.guard_rule(
    "an audit has at most ten names from its draw on",
    all_audit_edits(before, after, private_rows.read_as, (_, _, now) => now.name_keys().size <= 10),
    message: "This audit has had too many names since its draw.",
  )

  if not tx.skips_proof {
    proved require corrections_keep_work(before, after)
    proved require changes_hide_no_draw(before, after)
    proved require former_names_were_held(before, after)
  }
}

// A change that edits an audit's own row leaves the rest of that audit as it was. Its stage follows
// from its sample and its report.
spec fn corrections_keep_work(before: State, after: State) -> Bool {
  every id: Text {
    if before.audit_of(id) is some(was) and after.audit_of(id) is some(now) and now != was {
      after.inventories.row(id) == before.inventories.row(id)
        and after.samples.row(id) == before.samples.row(id)
        and after.reports.row(id) == before.reports.row(id)
        and every index: Size {
          after.picks.row((id, index)) == before.picks.row((id, index))
        }
        and every key: FindingKey {
          key.0 != id or after.findings.row(key) == before.findings.row(key)
        }
    }
  }
}

// Once an audit is drawn, no change stops it from matching another, even one that's opened later.
spec fn changes_hide_no_draw(before: State, after: State) -> Bool {
  every id: Text {
    if before.samples.row(id) is not none and before.audit_of(id) is some(was) {
      after.audit_of(id) is some(now) and every other: Audit {
        if clients_match(was, other) { clients_match(now, other) }
      }
    }
  }
}

// A name only becomes a former one by being the audit's name after its draw.
spec fn former_names_were_held(before: State, after: State) -> Bool {
  every id: Text {
    if after.audit_of(id) is some(now) {
      every name in now.former_clients {
        before.audit_of(id) is some(was)
          and (was.former_clients.has(name)
            or (name == was.client and before.samples.row(id) is not none))
      }
    }
  }
}
