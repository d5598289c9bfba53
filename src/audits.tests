import server/scenarios { anonymous }
import ./scenes { is_refused, sign_up, terms, with_server }

test "an audit names its auditor and another member as its partner" with scenarios {
  with_server(() => {
    (ann, _) = (sign_up("ann"), sign_up("pat"))
    opened = ann.post("/audits", terms("Acme", "PAT"))
    expect opened.status() == 201
    expect opened.text_at("auditor") == "ann" and opened.text_at("partner") == "pat"

    expect is_refused(ann.post("/audits", terms("Acme", "ann")), 400, "own_partner")
    expect ann.post("/audits", terms("Acme", "nobody")).text_at("field") == "partner"
    expect ann.post("/audits", terms(" ", "pat")).text_at("field") == "client"
    expect ann.post("/audits", terms("Acme", "pat").replace("2026-12", "2025-12")).status() == 400
    expect anonymous().post("/audits", terms("Acme", "pat")).status() == 401
  })
}
