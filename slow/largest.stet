// Helpers for the scripts in which one member stores the largest rows, until she's refused.
import exec
import json { RawJson }
import web
import /test/served { Row, csv_of, open_audit, put, start }

pub fn start_with_2_gb() -> exec.Child { start([exec.EnvVar { name: "STET_MEMORY", value: "2G" }]) }

// A limit of her own is a 409, or a 429 if it's on her keys. A full server gives a 5xx.
pub fn is_saved(api: web.Client, path: Url, request: web.Request) -> Bool {
  match api.send(path, request).status() else panic("the server didn't answer") {
    200 | 201 => true
    409 => false
    429 if request.has_header("idempotency-key") => false
    status => panic("a write got {status}")
  }
}

fn load(api: web.Client, id: Str, lines: Size) -> Bool {
  // This character takes three times as much room in a line's group.
  activity = "\u{1d160}".repeat(25)
  row = Row { kg: 1, document: "d".repeat(200), activity, unit: "u".repeat(40) }
  is_saved(api, "/audits/{id}/inventory.csv", put("text/csv", csv_of(row, lines)))
}

// Every line is picked. Returns none if the inventory is refused.
pub fn drawn_audit(api: web.Client, lines: Size) -> Text? {
  id = open_audit(api)
  if not load(api, id, lines) { return none }

  // These terms give an interval of 1 kg, and take more room than giving that would.
  body = `{"materiality_kg":4.6,"confidence":95,"expected_kg":1,"trivial_kg":0.46}`
  _ = api.post_json<RawJson>("/audits/{id}/sample", body)
  id
}

// U+0001 takes six bytes in a reply.
pub fn finding(note: Str = "\u{1}".repeat(2_000)) -> Text {
  evidence = json.object()
    .put("status", "seen")
    .put("document", "\u{1}".repeat(200))
    .put("quantity", 1)
    .put("unit", "u".repeat(40))
    .object("period", json.object().put("from", "2026-01-01").put("to", "2026-01-31"))
    .put("factor", 1)
  json.object().object("evidence", evidence).put("note", note).finish()
}
