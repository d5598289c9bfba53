// The routes that open, show, correct and discard audits.
import error
import json { Json }
import server/http { Created, Reply, Request, Response, SignedIn }
import server/verbs { Verbs }
import ./access { Viewer }
import ./emissions { Emissions }
import ./paging { Page, PageQuery }
import ./period { Period }
import ./state { Audit, ClientName, Stage, State, database }

pub fn add_routes(edit router: http.Router<Text>) {
  router.write("POST /audits", open)
  router.read("GET /audits", list)
  router.read("GET /audits/:id", show)
  router.write("PATCH /audits/:id", correct_client)
  router.write("DELETE /audits/:id", discard)
}

pub data AuditView is Json {
  id: Text,
  client: Text,
  period: Period,
  auditor: Text,
  partner: Text,
  opened_at: Moment,
  stage: Stage,
  lines: Int,
  claimed_kg: Emissions,
}

pub fn view(state: State, viewer: Viewer) -> AuditView {
  Audit { client, period, auditor, partner, opened_at, .. } = viewer.audit(state)
  inventory = viewer.inventory(state)
  AuditView {
    id: viewer.audit_id(),
    client,
    period,
    auditor,
    partner,
    opened_at,
    stage: state.stage(viewer.audit_id()),
    lines: inventory.lines.size,
    claimed_kg: inventory.total,
  }
}

data NewAudit is Json { client: ClientName, period: Period, partner: Text }

fn open(caller: SignedIn<Text>, request: Request, new: NewAudit) -> Response {
  database.write(request, caller, (state, tx) => {
    auditor = tx.members.get(tx.user_id) else panic("a signed-in caller is a member")
    partner =
      error.check_field("partner", tx.members.by_name(new.partner), "must be a member's name")
    error.check(
      partner.id != tx.user_id,
      "The partner has to be someone else.",
      code: "own_partner",
    )

    id = tx.new_id()
    audit = Audit {
      client: new.client,
      period: new.period,
      auditor: auditor.name,
      partner: partner.name,
      opened_at: tx.now,
    }

    state.open_audit(id, audit, auditor: tx.user_id, partner: partner.id)
    Created(view(state, access.auditor_for(state, tx, id))).respond()
  })
}

// The audits that the caller is the auditor or the partner of, newest first.
fn list(caller: SignedIn<Text>, request: Request, query: PageQuery) -> Page<AuditView> {
  database.read(request, state => {
    seats = state.seats.all().under(caller.id).reversed()
    paging.page_of(
      seats.page(
        query.from,
        query.limit,
        ((_, id), _) => view(state, access.viewer_for(state, caller, id)),
      )
    )
  })
}

fn show(caller: SignedIn<Text>, request: Request, id: Str) -> AuditView {
  database.read(request, state => view(state, access.viewer_for(state, caller, id)))
}

data Correction is Json { client: ClientName }

fn correct_client(caller: SignedIn<Text>, request: Request, id: Str, sent: Correction) -> Response {
  database.write(request, caller, (state, tx) => {
    auditor = access.auditor_for(state, tx, id)
    state.correct_client(id, auditor.audit(state), sent.client)
    http.json_of(200, view(state, auditor))
  })
}

fn discard(caller: SignedIn<Text>, request: Request, id: Str) -> Response {
  database.write(request, caller, (state, tx) => {
    _ = access.auditor_for(state, tx, id)
    state.check_stage(id, :planning)
    state.discard_audit(id)
    http.empty(204)
  })
}
