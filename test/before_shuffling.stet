// Starts the built server on data from before draws were shuffled. That server wrote
// before_shuffling/, and the paths and replies in before_shuffling.txt. Ann has three audits of
// "Acme", each with four lines of 500 kg: one reported, one drawn at 1,000 kg, and one only loaded.
// A member who signed up as pat@firm.example has loaded one too.
import json { Json, RawJson }
import web
import ./served {
  OtherDraw, Picks, Row, correct, kill, log_in, missing, open_audit, open_loaded, report_missing,
  restart,
}
import ./upgrading { audits_of, start_on }

const old_data = embed "before_shuffling/"
const old_replies: Str = embed "before_shuffling.txt"

type Kg = Decimal(3)
data Sample is Json { start_kg: Kg }
data Line is Json { number: Int, offset_kg: Kg }
data Lines is Json { items: List<Line> }

// Checks each old reply that's about this audit.
fn check_unchanged(api: web.Client, id: Str) {
  rows = old_replies.lines().filter(row => row.starts_with("/audits/{id}"))
  if rows.is_empty() { panic("an old audit has another id") }
  for row in rows {
    (path, expected) = row.cut(' ')
    (_, part) = path.trim_prefix("/audits/").cut('/')
    reply = match part {
      some(name) => api.get_json<RawJson>("/audits/{id}/{name}")
      none => api.get_json<RawJson>("/audits/{id}")
    }

    if reply.json() != expected { panic("an old reply has changed") }
  }
}

fn picked(api: web.Client, id: Str) -> List<Int> {
  api.get_json<Picks>("/audits/{id}/picks").items.map(pick => pick.line.number)
}

fn finish(api: web.Client, id: Str) {
  for number in picked(api, id) {
    _ = api.post_json<RawJson>("/audits/{id}/picks/{number}/findings", missing)
  }

  _ = api.post_json<RawJson>("/audits/{id}/report", "\{}")
}

fn check_picks_follow(api: web.Client, id: Str) {
  lines = api.get_json<Lines>("/audits/{id}/inventory").items
  if lines.map(line => line.offset_kg).sorted() != [0, 500, 1_000, 1_500] {
    panic("the lines don't lie end to end")
  }

  first = api.get_json<Sample>("/audits/{id}/sample").start_kg
  hit = lines.filter(line => [first, first + 1_000].any(at => 0 <= at - line.offset_kg < 500))
  if picked(api, id) != hit.map(line => line.number) { panic("the picks don't follow") }
}

// The name that an old draw had at the upgrade still counts once it's replaced.
fn check_renamed(api: web.Client, drawn: Str) {
  correct(api, drawn, "Zed")
  id = open_loaded(api, Row { kg: 1 }, 1)
  _ = api.post_json<Sample>("/audits/{id}/sample", `{"interval_kg":1}`)
  if not report_missing(api, id).has(OtherDraw { id: drawn, errors: 2 }) {
    panic("a new name hides an old draw")
  }
}

fn check_old_address() {
  api = log_in("pat@firm.example")
  [own] = audits_of(api) else panic("an old account's audit is lost")
  _ = api.post_json<Sample>("/audits/{own.id}/sample", `{"interval_kg":1000}`)
  finish(api, own.id)
  _ = open_audit(api)
}

fn main() {
  var (server, ann, pat) = start_on(old_data)
  audits = audits_of(ann)
  [loaded, drawn, reported] = audits else panic("an old audit is lost")
  for audit in audits { check_unchanged(pat, audit.id) }

  finish(ann, drawn.id)
  _ = ann.post_json<Sample>("/audits/{loaded.id}/sample", `{"interval_kg":1000}`)

  restart(edit server)
  check_unchanged(pat, reported.id)
  for audit in audits { check_picks_follow(pat, audit.id) }
  check_renamed(ann, drawn.id)
  check_old_address()
  kill(server)
}
