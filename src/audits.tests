import server/scenarios { anonymous }
import ./scenes { is_refused, open_audit, sign_up, terms, with_server }

test "an audit names its auditor and another member as its partner" with scenarios {
  with_server(() => {
    (ann, _) = (sign_up("ann"), sign_up("pat"))
    opened = ann.post("/audits", terms("Acme", "PAT"))
    expect opened.status() == 201
    expect opened.text_at("auditor") == "ann" and opened.text_at("partner") == "pat"

    expect is_refused(ann.post("/audits", terms("Acme", "ann")), 400, "own_partner")
    expect ann.post("/audits", terms("Acme", "nobody")).text_at("field") == "partner"
    expect ann.post("/audits", terms(" ", "pat")).text_at("field") == "client"
    expect ann.post("/audits", terms("Acme", "pat").replace("2026-12", "2025-12")).status() == 400
    expect anonymous().post("/audits", terms("Acme", "pat")).status() == 401
  })
}

test "the partner sees an audit, only the auditor discards it, and nobody else finds it"
    with scenarios {
  with_server(() => {
    (ann, pat, eve) = (sign_up("ann"), sign_up("pat"), sign_up("eve"))
    audit = open_audit(ann)
    expect pat.get(audit).text_at("client") == "Acme"
    expect eve.get(audit).status() == 404 and eve.delete(audit).status() == 404
    expect eve.get("/audits").int_at("items.size") == 0

    expect is_refused(pat.delete(audit), 403, "not_auditor")
    expect ann.delete(audit).status() == 204
    for person in [ann, pat] {
      expect person.get(audit).status() == 404 and person.get("/audits").int_at("items.size") == 0
    }
  })
}

test "audits are listed in pages, newest first" with scenarios {
  with_server(() => {
    (ann, pat) = (sign_up("ann"), sign_up("pat"))
    for client in ["A", "B", "C"] { _ = ann.post("/audits", terms(client, "pat")) }
    first = pat.get("/audits?limit=2")
    expect first.text_at("items.0.client") == "C" and first.int_at("items.size") == 2
    second = pat.get("/audits?from={first.text_at("next")}")
    expect second.text_at("items.0.client") == "A" and second.json_at("next") == "null"
  })
}
