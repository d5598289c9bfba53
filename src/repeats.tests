// What a write with an Idempotency-Key leaves in the store, and what its repeat gets.
import json
import tasks
import server/scenarios { Call, Reply, TestClient, start }
import ./emissions { Document, Unit }
import ./evidence { Evidence, Seen }
import ./fixtures { entry, seen }
import ./inventory { Activity, Entry }
import ./scenes { opening, sign_up, with_server }

// The library's own tables, whose rows no quota in `State.rules` counts.
fn uncounted_bytes() -> Int {
  scenarios.stored_rows()
    .filter(row => row.table.starts_with("kit_"))
    .sum(row => row.key.size + row.value.size)
}

type Session { auditor: TestClient, sent: List<(Call, Reply)> = [], routes: Set<Text> = Set() }

fn Session.write(edit self, route: Str, id: Str, body: Str) -> Reply {
  (method, pattern) = route.cut(' ')
  path = (pattern else panic("a route has a path")).replace(":id", id).replace(":number", "1")
  call = @auditor.with_header("idempotency-key", "{@sent.size}".pad_start(255, 'k'))
    .new_request(method, path, body, if route.ends_with(".csv") { :text } else { :json })

  before = uncounted_bytes()
  reply = call.send()
  expect reply.status() is 200 | 201 | 204

  // This counts a row as JSON, which is more than it takes in memory.
  expect uncounted_bytes() - before <= 3_000
  @sent.push((call, reply))
  @routes.add(route)
  reply
}

// As many of the character as fit in this many bytes, after a letter.
fn longest(filler: Char, bytes: Int) -> Text {
  "x" + "{filler}".repeat((bytes - 1) / filler.utf8_size())
}

fn write_largest(edit session: Session, filler: Char) {
  details = opening(longest(filler, 200))
  _ = session.write(
    "DELETE /audits/:id",
    session.write("POST /audits", "", details).text_at("id"),
    "",
  )

  id = session.write("POST /audits", "", details).text_at("id")
  _ = session.write("PATCH /audits/:id", id, json.object().put("client", "y").finish())
  _ = session.write(
    "PATCH /audits/:id",
    id,
    json.object().put("client", longest(filler, 200)).finish(),
  )
  _ = session.write(
    "PUT /audits/:id/inventory.csv",
    id,
    "document,activity,quantity,unit,from,to,factor",
  )

  // An error in the first line adds the other three.
  (document, unit) = (Document(longest(filler, 200)), Unit(longest(filler, 40)))
  lines =
    [100, 0, 0, 0].map(kg => Entry { ..entry(kg, Activity(longest(filler, 100))), document, unit })
  _ = session.write("PUT /audits/:id/inventory", id, json.object().put("lines", lines).finish())
  _ = session.write("POST /audits/:id/sample", id, scenes.usual_terms)
  for kg in [99, 98] {
    evidence = Evidence.seen(Seen { ..seen(kg), document, unit })
    finding = json.object().put("evidence", evidence).put("note", longest(filler, 2_000)).finish()
    _ = session.write("POST /audits/:id/picks/:number/findings", id, finding)
  }

  for number in 2..=4 {
    _ = scenes.record(session.auditor, "/audits/{id}", number, :missing)
  }

  _ = session.write("POST /audits/:id/report", id, "")
  _ = scenes.correct(session.auditor, "/audits/{id}", "Zed")
}

test "whatever is written, its key takes little room, and a repeat gets the first reply" (
  drawn: Char,
) with scenarios {
  set_time_limit(5m)
  with_server(() => {
    (ann, _) = (sign_up("ann"), sign_up("pat"))

    // Each report lists these.
    for _ in 0..40 { _ = scenes.open_drawn(ann, [entry(100)]) }

    // No character takes more room in a reply than U+0001.
    var session = Session { auditor: ann }
    for filler in [drawn, '\u{1}'] { write_largest(edit session, filler) }
    for (method, pattern) in scenarios.served_routes() {
      if method != "GET" and pattern is not "/join" | "/login" | "/logout" {
        expect session.routes.has("{method} {pattern}")
      }
    }

    start([])
    rows = scenarios.stored_rows()
    for (call, first) in session.sent {
      again = call.send()
      expect (again.status(), again.body) == (first.status(), first.body)
      expect again.header("x-already-done") == "1"
    }

    expect scenarios.stored_rows() == rows
  })
}

test "a key can't be used again for another finding or report" with scenarios {
  with_server(() => {
    (ann, _, audit) = scenes.drawn_audit([entry(100), entry(100)])
    keyed = ann.with_header("idempotency-key", "k")
    expect scenes.record(keyed, audit, 1, :missing).status() == 201
    expect scenes.is_refused(scenes.record(keyed, audit, 2, :missing), 409, "key_reused")
    expect scenes.is_refused(keyed.post("{audit}/report", ""), 409, "key_reused")
  })
}

test "repeats that race each get the one finding, and the one report" with scenarios {
  with_server(() => {
    (ann, _, audit) = scenes.drawn_audit([entry(100)])
    (finding, report) =
      (ann.with_header("idempotency-key", "f"), ann.with_header("idempotency-key", "r"))
    replies = simulate(only: [], () => tasks.map_index(3, _ => {
      [scenes.record(finding, audit, 1, :missing), report.post("{audit}/report", "")].map(
        reply => (reply.status(), reply.body)
      )
    }))

    expect replies.all(pair => pair == replies[0] and pair.all(((status, _)) => status == 201))
    expect ann.get("{audit}/picks/1/findings").int_at("items.size") == 1
  })
}

// Keys expire after a day, so the old data in test/ can't hold these.
test "a finding's key is read as each release kept it" {
  whole = `{"finding":{"evidence":{"status":"missing"},"note":"","faults":["missing_evidence"],`
    + `"supported_kg":0.000,"misstated_kg":100.000,"recorded_at":"2027-01-08T12:00:00.000Z"},`
    + `"extra_lines":[]}`
  expect kept_for_finding(http.json(201, whole).as_repeat()) == :whole_reply
  expect kept_for_finding(http.json(201, `{"revision":2,"extra":[3,4]}`).as_repeat())
    == :receipt(Receipt { revision: 2, extra: [3, 4] })
}
