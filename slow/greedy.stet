// One member fills every table with the largest rows, until she's refused. A server with 2 GB has
// to have room for all of that, and for another auditor's work.
import exec
import json { RawJson }
import tasks
import web
import /test/served { missing, open_audit, post, put, report_missing, sign_up, start, terms }

// A limit of her own is a 409. A full server gives a 5xx.
fn is_saved(api: web.Client, path: Url, request: web.Request) -> Bool {
  match api.send(path, request).status() else panic("the server didn't answer") {
    200 | 201 => true
    409 => false
    else => panic("a write got an unexpected status")
  }
}

fn load(api: web.Client, id: Str, lines: Size) -> Bool {
  // This character takes three times as much room in a line's group.
  activity = "\u{1d160}".repeat(25)
  row = "{"d".repeat(200)},{activity},1,{"u".repeat(40)},2026-01-01,2026-01-31,1\n"
  file = "document,activity,quantity,unit,from,to,factor\n" + row.repeat(lines)
  is_saved(api, "/audits/{id}/inventory.csv", put("text/csv", file))
}

// Every line is picked. Returns none if the inventory is refused.
fn drawn_audit(api: web.Client, lines: Size) -> Text? {
  id = open_audit(api)
  if not load(api, id, lines) { return none }

  // These terms give an interval of 1 kg, and take more room than giving that would.
  body = `{"materiality_kg":4.6,"confidence":95,"expected_kg":1,"trivial_kg":0.46}`
  _ = api.post_json<RawJson>("/audits/{id}/sample", body)
  id
}

// Returns false if the line can't even have one.
fn fill_with_findings(api: web.Client, id: Str, number: Int) -> Bool {
  evidence = json.object()
    .put("status", "seen")
    .put("document", "d".repeat(200))
    .put("quantity", 1)
    .put("unit", "u".repeat(40))
    .object("period", json.object().put("from", "2026-01-01").put("to", "2026-01-31"))
    .put("factor", 1)
  finding = json.object().object("evidence", evidence).put("note", "n".repeat(2_000)).finish()

  var has_any = false
  while is_saved(api, "/audits/{id}/picks/{number}/findings", post(finding)) { has_any = true }
  has_any
}

// She keeps back a line and a finding for each of her last audits, so that their reports can list
// all of her draws. Those come last, since each write takes longer once she has many audits.
fn store_everything(api: web.Client) {
  id = drawn_audit(api, 49_000) else panic("a large inventory was refused")
  while drawn_audit(api, 50_000) is not none {}

  _ = tasks.map_index(32, task => {
    for number in task + 1..=990 by 32 { _ = fill_with_findings(api, id, number) }
  })

  var small = List<Text>()
  for _ in 0..989 {
    small.push(drawn_audit(api, 1) else panic("one line was refused"))
  }

  for audit in small {
    if report_missing(api, audit).size != 998 { panic("a report doesn't list every other draw") }
  }

  var number = 991
  while fill_with_findings(api, id, number) { number += 1 }
  while is_saved(api, "/audits", post(terms)) {}
}

fn main() {
  server = start([exec.EnvVar { name: "STET_MEMORY", value: "2G" }])
  (ann, eve, _) = (sign_up("ann"), sign_up("eve"), sign_up("pat"))
  store_everything(eve)

  id = drawn_audit(ann, 1) else panic("another auditor's inventory was refused")
  _ = ann.post_json<RawJson>("/audits/{id}/picks/1/findings", missing)
  _ = ann.post_json<RawJson>("/audits/{id}/report", "\{}")
  _ = exec.stop(server, :kill, 0s)
}
