// One member sends her largest findings, each with a key, and then fills up with lines. A server
// with 2 GB has to have room for that, and for another auditor's 100,000 findings with their keys.
import json { Json, RawJson }
import tasks
import web
import /test/served { kill, missing, opening, post, sign_up }
import ./largest { drawn_audit, finding, is_saved, start_with_2_gb }

data Findings is Json { items: List<RawJson> }

fn send(api: web.Client, path: Url, key: Str, body: Str) -> Text {
  request = web.Request { ..post(body), headers: [("idempotency-key", key)] }
  api.request(path, request).body.utf8_lossy()
}

// Sends 100 findings on each of the lines from 2 to 1,001.
fn send_findings(api: web.Client, id: Str, body: Str) {
  _ = tasks.map_index(32, task => {
    for number in task + 2..=1_001 by 32 {
      for n in 0..100 {
        _ = send(api, "/audits/{id}/picks/{number}/findings", "{number}.{n}", body)
      }
    }
  })
}

fn check_room(api: web.Client, id: Str) {
  if not is_saved(api, "/audits/{id}/picks/1/findings", post(missing))
      or not is_saved(api, "/audits", post(opening)) {
    panic("another auditor was refused")
  }
}

fn main() {
  var server = start_with_2_gb()
  (ann, eve, sam, _) = (sign_up("ann"), sign_up("eve"), sign_up("sam"), sign_up("pat"))
  own = drawn_audit(ann, 1) else panic("one line was refused")

  send_findings(eve, drawn_audit(eve, 1_001) else panic("an inventory was refused"), finding())
  for lines in [50_000, 5_000, 500] {
    while drawn_audit(eve, Size(lines)) is not none {}
  }

  check_room(ann, own)

  // Sam's other writes have keys too, and his last finding is sent again after the restart.
  for n in 0..100 { _ = send(sam, "/audits", "audit {n}", opening) }
  id = drawn_audit(sam, 1_001) else panic("another auditor's inventory was refused")
  ordinary = finding("n".repeat(200))
  send_findings(sam, id, ordinary)
  last: Url = "/audits/{id}/picks/1001/findings"
  kept = sam.get_json<Findings>(last).items

  kill(server)
  server = start_with_2_gb()
  check_room(ann, own)
  if not send(sam, last, "1001.99", ordinary).contains(kept[99].json()) {
    panic("a retry didn't get its finding")
  }

  kill(server)
}
