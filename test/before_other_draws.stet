// Starts the built server on data from before reports had other draws. That server wrote
// before_other_draws/ and before_other_draws.json, when Ann drew two audits for Pat and reported
// the second with one error. The journal's unused room is cut off.
import ./served { OtherDraw, kill, report_missing, restart }
import ./upgrading { audits_of, check_report, start_on }

const old_data = embed "before_other_draws/"
const old_report: Str = embed "before_other_draws.json"

fn main() {
  expected = old_report
    .replace(`"issued_at"`, `"other_draws":null,"issued_at"`)
    .replace(`"large"`, `"conclusion":null,"large"`)

  var (server, ann, pat) = start_on(old_data)
  [reported, drawn] = audits_of(ann) else panic("an old audit is lost")
  check_report(pat, reported.id, expected)
  if report_missing(ann, drawn.id) != [OtherDraw { id: reported.id, errors: 1 }] {
    panic("the new report doesn't list the old draw")
  }

  restart(edit server)
  check_report(pat, reported.id, expected)
  kill(server)
}
