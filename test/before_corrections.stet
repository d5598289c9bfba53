// Starts the built server on data from before names could be corrected. That server wrote
// before_corrections/ and before_corrections.json, when Ann drew two audits for "Acme Ldt" and
// reported the second. Each has two diesel lines of 500 kg, and an interval of 1,000 kg.
import exec
import io
import json { Json, RawJson }
import web
import ./served { Picks, correct, log_in, start }

const old_data = embed "before_corrections/"
const old_report: Str = embed "before_corrections.json"

data Audit is Json { id: Text, client: Text }
data Audits is Json { items: List<Audit> }
data Sample is Json { start_kg: RawJson }

fn check_corrected(api: web.Client, drawn: Str, reported: Str) {
  if api.get_json<Audits>("/audits").items.map(audit => audit.client) != ["Acme Ltd", "Acme Ltd"] {
    panic("an old audit doesn't have its new name")
  }

  if api.get_json<Sample>("/audits/{drawn}/sample").start_kg.json() != "559.175" {
    panic("the old sample's start has changed")
  }

  left = api.get_json<Picks>("/audits/{drawn}/picks?show=unexamined").items
  if left.map(pick => pick.line.number) != [2] { panic("the unexamined pick has changed") }

  if api.get_json<RawJson>("/audits/{reported}/report").json() != old_report {
    panic("the old report has changed")
  }
}

fn main() {
  io.make_folders("data")
  for (name, bytes) in old_data { io.save("data/{name}", bytes) }

  var server = start()
  (ann, pat) = (log_in("ann"), log_in("pat"))
  [reported, drawn] = ann.get_json<Audits>("/audits").items else panic("an old audit is lost")
  for audit in [drawn, reported] { correct(ann, audit.id, "Acme Ltd") }
  check_corrected(pat, drawn.id, reported.id)

  _ = exec.stop(server, :kill, 0s)
  server = start()
  check_corrected(pat, drawn.id, reported.id)
  _ = exec.stop(server, :kill, 0s)
}
