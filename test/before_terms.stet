// Starts the built server on data from before draws had terms. That server wrote before_terms/ and
// before_terms.json, when Ann drew two audits at an interval of 1,000 kg and reported the second.
// The first has a line of 2,000 kg and ten of 100 kg, all diesel.
import json { Json, RawJson }
import web
import ./served { Line, Picks, kill, restart, seen }
import ./upgrading { audits_of, check_report, start_on }

const old_data = embed "before_terms/"
const old_report: Str = embed "before_terms.json"

data Recorded is Json { extra_lines: List<Line> }
data Report is Json { conclusion: RawJson }

// Returns the lines that it adds.
fn record(api: web.Client, id: Str, number: Int, litres: Str) -> List<Line> {
  api.post_json<Recorded>("/audits/{id}/picks/{number}/findings", seen(litres, "litre")).extra_lines
}

fn finish_old_draw(api: web.Client, id: Str) {
  [extra, _, _] = record(api, id, 1, "1999") else panic("an error didn't add three lines")
  if record(api, id, extra.number, "99.999").size != 3 { panic("a gram was taken as trivial") }
  for pick in api.get_json<Picks>("/audits/{id}/picks?show=unexamined").items {
    _ = record(api, id, pick.line.number, "100")
  }

  if api.post_json<Report>("/audits/{id}/report", "\{}").conclusion.json() != "null" {
    panic("a draw with no terms has a conclusion")
  }
}

fn main() {
  expected = old_report.replace(`"large"`, `"conclusion":null,"large"`)

  var (server, ann, pat) = start_on(old_data)
  [reported, drawn] = audits_of(ann) else panic("an old audit is lost")
  check_report(pat, reported.id, expected)
  finish_old_draw(ann, drawn.id)

  restart(edit server)
  check_report(pat, reported.id, expected)
  kill(server)
}
