// One member uses all of her keys and fills every table with the largest rows, until she's refused.
// A server with 2 GB has to have room for all of that, and for another auditor's work.
import json { RawJson }
import tasks
import web
import /test/served { correct, kill, missing, open_audit, opening, post, report_missing, sign_up }
import ./largest { drawn_audit, finding, is_saved, start_with_2_gb }

// Returns false if the line can't even have one.
fn fill_with_findings(api: web.Client, id: Str, number: Int) -> Bool {
  body = finding()
  var has_any = false
  while is_saved(api, "/audits/{id}/picks/{number}/findings", post(body)) { has_any = true }
  has_any
}

fn use_every_name(api: web.Client, id: Str) {
  for n in 1..=9 { correct(api, id, "{n}{"İ".repeat(99)}") }
}

// No reply that a key keeps is longer than this correction's.
fn use_every_key(api: web.Client) {
  id = open_audit(api)
  body = json.object().put("client", "\u{1}".repeat(200)).finish()
  _ = tasks.map_index(32, task => {
    var n = 0
    while is_saved(api, "/audits/{id}", web.Request {
      ..post(body),
      method: "PATCH",
      headers: [("idempotency-key", "{task}.{n}")],
    }) {
      n += 1
    }
  })
}

// She keeps back a line and a finding for each of her last audits, so that their reports can list
// all of her draws. Those come last, since each write takes longer once she has many audits.
fn store_everything(api: web.Client) {
  use_every_key(api)
  id = drawn_audit(api, 49_000) else panic("a large inventory was refused")
  while drawn_audit(api, 50_000) is not none {}

  _ = tasks.map_index(32, task => {
    for number in task + 1..=990 by 32 { _ = fill_with_findings(api, id, number) }
  })

  var small = List<Text>()
  for _ in 0..988 {
    small.push(drawn_audit(api, 1) else panic("one line was refused"))
  }

  for audit in small { use_every_name(api, audit) }
  for audit in small {
    if report_missing(api, audit).size != 997 { panic("a report doesn't list every other draw") }
  }

  var number = 991
  while fill_with_findings(api, id, number) { number += 1 }
  while is_saved(api, "/audits", post(opening)) {}
}

fn main() {
  server = start_with_2_gb()
  (ann, eve, _) = (sign_up("ann"), sign_up("\"".repeat(64)), sign_up("pat"))
  store_everything(eve)

  id = drawn_audit(ann, 1) else panic("another auditor's inventory was refused")
  _ = ann.post_json<RawJson>("/audits/{id}/picks/1/findings", missing)
  _ = ann.post_json<RawJson>("/audits/{id}/report", "\{}")
  kill(server)
}
