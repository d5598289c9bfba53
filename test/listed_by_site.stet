// Sixty shops each list twelve equal months, and December has no evidence. That's 8.3% of the
// claim, against a materiality of 5% at 95, so at most 10 of 200 audits may pass. About one does,
// and 11 would by chance once in a billion runs.
import json { Json, RawJson }
import tasks
import web
import ./served { Picks, Row, kill, missing, open_loaded, seen, sign_up, start }

data Sample is Json { interval_kg: RawJson, picked: Int }
data Conclusion is Json { verdict: Text }
data Report is Json { conclusion: Conclusion }

fn verdict(api: web.Client) -> Text {
  id = open_loaded(api, Row { kg: 1_000, activity: "electricity" }, 60 * 12)
  sample = api.post_json<Sample>("/audits/{id}/sample", `{"materiality_kg":36000,"confidence":95}`)
  if sample.interval_kg.json() != "12000.000" or sample.picked != 60 { panic("the draw is wrong") }

  loop {
    left = api.get_json<Picks>("/audits/{id}/picks?show=unexamined").items
    if left.is_empty() { break }
    for pick in left {
      finding = if pick.line.number % 12 == 0 { missing } else { seen("1000", "kWh") }
      _ = api.post_json<RawJson>("/audits/{id}/picks/{pick.line.number}/findings", finding)
    }
  }

  api.post_json<Report>("/audits/{id}/report", "\{}").conclusion.verdict
}

fn main() {
  server = start()
  (ann, _) = (sign_up("ann"), sign_up("pat"))
  passed = tasks.map_index(200, _ => verdict(ann)).count(found => found == "acceptable")
  if passed > 10 { panic("{passed} of 200 audits were called acceptable") }
  kill(server)
}
