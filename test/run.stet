// Takes the largest allowed inventory, and the most audits, through the built server, on real
// sockets and files. It starts in an empty folder, with the program's path in PROGRAM and its
// address in URL.
import exec
import json { Json }
import unix
import web
import ./served {
  OtherDraw, Picks, Row, correct, missing, open_audit, open_loaded, put, report_missing, restart,
  seen, sign_up, start,
}

const lines = 50_000

data Sample is Json { picked: Int }
data Misstatement is Json { net_kg: json.RawJson }
data Report is Json { projected: Misstatement }
data Concluded is Json { conclusion: json.RawJson }

// It has the longest texts that are allowed.
const row = Row {
  kg: 10,
  document: "d".repeat(200),
  activity: "a".repeat(100),
  unit: "u".repeat(40),
}

fn largest_json() -> Text {
  line = json.object()
    .put("document", row.document)
    .put("activity", row.activity)
    .put("quantity", row.kg)
    .put("unit", row.unit)
    .object("period", json.object().put("from", "2026-01-01").put("to", "2026-01-31"))
    .put("factor", 1)
    .finish()
  `{"lines":[` + List.filled(lines, line).join(",") + "]}"
}

// An interval of one gram picks every line.
fn draw_every_line(api: web.Client) {
  id = open_audit(api)
  _ = api.request("/audits/{id}/inventory", put("application/json", largest_json()))
  sample = api.post_json<Sample>("/audits/{id}/sample", `{"interval_kg":0.001}`)
  if sample.picked != lines { panic("a large line wasn't picked") }

  correct(api, id, "c".repeat(200))
  _ = api.post_json<json.RawJson>("/audits/{id}/picks/{lines}/findings", missing)
  errors = api.get_json<Picks>("/audits/{id}/picks?show=errors")
  if errors.items.map(pick => pick.line.number) != [lines] { panic("the error isn't listed") }
}

// Takes a sample of 100 lines to its report, with the first one's evidence missing.
fn audit_a_sample(api: web.Client) -> Text {
  id = open_loaded(api, row, lines)
  _ = api.post_json<Sample>("/audits/{id}/sample", `{"interval_kg":5000}`)
  first = api.get_json<Picks>("/audits/{id}/picks").items[0].line.number
  _ = api.post_json<json.RawJson>("/audits/{id}/picks/{first}/findings", missing)

  rest = api.get_json<Picks>("/audits/{id}/picks?show=unexamined&limit=1000").items
  if rest.size != 99 + 3 { panic("the error didn't add three lines") }
  for pick in rest {
    _ = api.post_json<json.RawJson>(
      "/audits/{id}/picks/{pick.line.number}/findings",
      seen("10", row.unit),
    )
  }

  _ = api.post_json<Report>("/audits/{id}/report", "\{}")
  id
}

// Plans a sample of 100 lines, and takes it to its conclusion. Every line is 0.03% out, which
// without a trivial amount would lead to all 50,000.
fn audit_by_terms(api: web.Client) {
  id = open_loaded(api, row, lines)
  plan = api.get_json<json.RawJson>(
    "/audits/{id}/plan?materiality_kg=15800&confidence=95&expected_kg=500"
  )
  if plan.json() != `{"interval_kg":5000.000,"large":0,"random":100}` { panic("the plan is wrong") }

  terms = `{"materiality_kg":15800,"confidence":95,"expected_kg":500,"trivial_kg":1}`
  _ = api.post_json<Sample>("/audits/{id}/sample", terms)
  for expected in [100, 300] {
    left = api.get_json<Picks>("/audits/{id}/picks?show=unexamined&limit=1000").items
    if left.size != expected { panic("the wrong number of lines is left") }
    for pick in left {
      _ = api.post_json<json.RawJson>(
        "/audits/{id}/picks/{pick.line.number}/findings",
        seen("9.997", row.unit),
      )
    }
  }

  // The first is 15,000 + 1.5 × (16.97 − 3 + 90 × 1.26).
  limit = `{"overstated_kg":15191.055,"understated_kg":15000.000}`
  concluded = api.post_json<Concluded>("/audits/{id}/report", "\{}").conclusion
  if concluded.json() != `{"upper_limit":` + limit + `,"verdict":"acceptable"}` {
    panic("the conclusion is wrong")
  }
}

// An auditor may have 1,000 audits, and the report of the last lists all of the others.
fn draw_most_audits(api: web.Client) {
  var ids = List<Text>()
  for _ in 0..1_000 {
    id = open_loaded(api, row, 1)
    _ = api.post_json<Sample>("/audits/{id}/sample", `{"interval_kg":10}`)
    ids.push(id)
  }

  last = ids.pop() else panic("there are 1,000")
  if report_missing(api, last) != ids.map(id => OtherDraw { id, errors: 0 }) {
    panic("the report doesn't list the other 999 draws")
  }

  // A correction adds no audit, so the limit doesn't stop it.
  correct(api, last, "c".repeat(200))
}

fn main() {
  var server = start()
  (auditor, partner) = (sign_up("ann"), sign_up("pat"))
  draw_every_line(auditor)
  id = audit_a_sample(auditor)
  audit_by_terms(auditor)
  draw_most_audits(sign_up("sam"))

  // The report is really on the disk.
  restart(edit server)
  report = partner.get_json<Report>("/audits/{id}/report")
  if report.projected.net_kg.text() != "5000.000" { panic("the projection isn't one interval") }

  // On Windows, :term is a kill.
  stopped = exec.stop(server, :term, 10s)
  if stopped is not :exited(0) and Process.system() is not :windows {
    panic("the server didn't stop cleanly")
  }
}
