// Starts the built server on data from before names could be corrected. That server wrote
// before_corrections/ and before_corrections.json, when Ann drew two audits for "Acme Ldt" and
// reported the second. Each has two diesel lines of 500 kg, and an interval of 1,000 kg.
import json { Json, RawJson }
import web
import ./served { Picks, correct, kill, restart }
import ./upgrading { audits_of, check_report, start_on }

const old_data = embed "before_corrections/"
const old_report: Str = embed "before_corrections.json"

data Sample is Json { start_kg: RawJson }

fn check_corrected(api: web.Client, drawn: Str, reported: Str) {
  if audits_of(api).map(audit => audit.client) != ["Acme Ltd", "Acme Ltd"] {
    panic("an old audit doesn't have its new name")
  }

  if api.get_json<Sample>("/audits/{drawn}/sample").start_kg.json() != "559.175" {
    panic("the old sample's start has changed")
  }

  left = api.get_json<Picks>("/audits/{drawn}/picks?show=unexamined").items
  if left.map(pick => pick.line.number) != [2] { panic("the unexamined pick has changed") }

  check_report(api, reported, old_report)
}

fn main() {
  var (server, ann, pat) = start_on(old_data)
  [reported, drawn] = audits_of(ann) else panic("an old audit is lost")
  for audit in [drawn, reported] { correct(ann, audit.id, "Acme Ltd") }
  check_corrected(pat, drawn.id, reported.id)

  restart(edit server)
  check_corrected(pat, drawn.id, reported.id)
  kill(server)
}
