// Starts the built server on data from before reports had other draws. That server wrote old_data/
// and old_report.json, when Ann drew two audits for Pat and reported the second with one error. The
// journal's unused room is cut off. A scene can't do this, since it only has fake password hashes.
import exec
import io
import json { Json, RawJson }
import web
import ./served { OtherDraw, log_in, report_missing, start }

const old_data = embed "old_data/"
const old_report: Str = embed "old_report.json"

data Audit is Json { id: Text }
data Audits is Json { items: List<Audit> }

fn check_old_report(api: web.Client, id: Str) {
  expected = old_report
    .replace(`"issued_at"`, `"other_draws":null,"issued_at"`)
    .replace(`"large"`, `"conclusion":null,"large"`)
  if api.get_json<RawJson>("/audits/{id}/report").json() != expected {
    panic("the old report has changed")
  }
}

fn main() {
  io.make_folders("data")
  for (name, bytes) in old_data { io.save("data/{name}", bytes) }

  var server = start()
  (ann, pat) = (log_in("ann"), log_in("pat"))
  [reported, drawn] = ann.get_json<Audits>("/audits").items else panic("an old audit is lost")
  check_old_report(pat, reported.id)
  if report_missing(ann, drawn.id) != [OtherDraw { id: reported.id, errors: 1 }] {
    panic("the new report doesn't list the old draw")
  }

  _ = exec.stop(server, :kill, 0s)
  server = start()
  check_old_report(pat, reported.id)
  _ = exec.stop(server, :kill, 0s)
}
