// Takes the largest allowed inventory, and the most audits, through the built server, on real
// sockets and files. It starts in an empty folder, with the program's path in PROGRAM and its
// address in URL.
import exec
import json { Json }
import unix
import web
import ./served { OtherDraw, Picks, missing, open_audit, put, report_missing, sign_up, start }

const lines = 50_000

data Sample is Json { picked: Int }
data Misstatement is Json { net_kg: json.RawJson }
data Report is Json { projected: Misstatement }

// Every line claims 10 kg, and has the longest texts that are allowed.
fn csv_of(count: Size) -> Text {
  row = "{"d".repeat(200)},{"a".repeat(100)},10,{"u".repeat(40)},2026-01-01,2026-01-31,1\n"
  "document,activity,quantity,unit,from,to,factor\n" + row.repeat(count)
}

fn largest_json() -> Text {
  line = json.object()
    .put("document", "d".repeat(200))
    .put("activity", "a".repeat(100))
    .put("quantity", 10)
    .put("unit", "u".repeat(40))
    .object("period", json.object().put("from", "2026-01-01").put("to", "2026-01-31"))
    .put("factor", 1)
    .finish()
  `{"lines":[` + List.filled(lines, line).join(",") + "]}"
}

// An interval of one gram picks every line.
fn draw_every_line(api: web.Client) {
  id = open_audit(api)
  _ = api.request("/audits/{id}/inventory", put("application/json", largest_json()))
  sample = api.post_json<Sample>("/audits/{id}/sample", `{"interval_kg":0.001}`)
  if sample.picked != lines { panic("a large line wasn't picked") }

  _ = api.post_json<json.RawJson>("/audits/{id}/picks/{lines}/findings", missing)
  errors = api.get_json<Picks>("/audits/{id}/picks?show=errors")
  if errors.items.map(pick => pick.line.number) != [lines] { panic("the error isn't listed") }
}

// Takes a sample of 100 lines to its report, with the first one's evidence missing.
fn audit_a_sample(api: web.Client) -> Text {
  id = open_audit(api)
  _ = api.request("/audits/{id}/inventory.csv", put("text/csv", csv_of(lines)))
  _ = api.post_json<Sample>("/audits/{id}/sample", `{"interval_kg":5000}`)
  first = api.get_json<Picks>("/audits/{id}/picks").items[0].line.number
  _ = api.post_json<json.RawJson>("/audits/{id}/picks/{first}/findings", missing)

  agrees = `{"evidence":{"status":"seen","document":"bill","quantity":10,"unit":"UNIT","factor":1,`
    + `"period":{"from":"2026-01-01","to":"2026-01-31"}}}`
  rest = api.get_json<Picks>("/audits/{id}/picks?show=unexamined&limit=1000").items
  if rest.size != 99 + 3 { panic("the error didn't add three lines") }
  for pick in rest {
    _ = api.post_json<json.RawJson>(
      "/audits/{id}/picks/{pick.line.number}/findings",
      agrees.replace("UNIT", "u".repeat(40)),
    )
  }

  _ = api.post_json<Report>("/audits/{id}/report", "\{}")
  id
}

// An auditor may have 1,000 audits, and the report of the last lists all of the others.
fn draw_most_audits(api: web.Client) {
  var ids = List<Text>()
  for _ in 0..1_000 {
    id = open_audit(api)
    _ = api.request("/audits/{id}/inventory.csv", put("text/csv", csv_of(1)))
    _ = api.post_json<Sample>("/audits/{id}/sample", `{"interval_kg":10}`)
    ids.push(id)
  }

  last = ids.pop() else panic("there are 1,000")
  if report_missing(api, last) != ids.map(id => OtherDraw { id, errors: 0 }) {
    panic("the report doesn't list the other 999 draws")
  }
}

fn main() {
  var server = start()
  (auditor, partner) = (sign_up("ann"), sign_up("pat"))
  draw_every_line(auditor)
  id = audit_a_sample(auditor)
  draw_most_audits(sign_up("sam"))

  // The report is really on the disk.
  _ = exec.stop(server, :kill, 0s)
  server = start()
  report = partner.get_json<Report>("/audits/{id}/report")
  if report.projected.net_kg.text() != "5000.000" { panic("the projection isn't one interval") }

  // On Windows, :term is a kill.
  stopped = exec.stop(server, :term, 10s)
  if stopped is not :exited(0) and Process.system() is not :windows {
    panic("the server didn't stop cleanly")
  }
}
