// The routes that open and show audits.
import error
import json { Json }
import server/http { Created, Reply, Request, Response, SignedIn }
import server/private_rows { Private }
import server/verbs { Verbs }
import ./period { Period }
import ./state { Audit, ClientName, database }

pub fn add_routes(edit router: http.Router<Text>) { router.write("POST /audits", open) }

data AuditView is Json {
  id: Text,
  client: Text,
  period: Period,
  auditor: Text,
  partner: Text,
  opened_at: Moment,
}

fn view(id: Str, audit: Audit) -> AuditView {
  Audit { client, period, auditor, partner, opened_at } = audit
  AuditView { id, client, period, auditor, partner, opened_at }
}

data NewAudit is Json { client: ClientName, period: Period, partner: Text }

fn open(caller: SignedIn<Text>, request: Request, new: NewAudit) -> Response {
  database.write(request, caller, (state, tx) => {
    auditor = tx.members.get(tx.user_id) else panic("a signed-in caller is a member")
    partner =
      error.check_field("partner", tx.members.by_name(new.partner), "must be a member's name")
    error.check(
      partner.id != tx.user_id,
      "The partner has to be someone else.",
      code: "own_partner",
    )

    id = tx.new_id()
    audit = Audit {
      client: new.client,
      period: new.period,
      auditor: auditor.name,
      partner: partner.name,
      opened_at: tx.now,
    }

    state.audits.insert(id, Private(id, audit))
    Created(view(id, audit)).respond()
  })
}
