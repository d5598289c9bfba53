// Tests of the other draws that a report lists.
import json
import tasks
import server/scenarios { Reply, TestClient, move_clock, start }
import ./emissions { Quantity }
import ./fixtures { entry, period, seen }
import ./inventory { Entry }
import ./scenes {
  ListedDraw, draw, load, other_draws_in, picked, record, sign_up, terms, with_server,
}

fn moment_at(reply: Reply, path: Str) -> Moment { json.decode<Moment>(reply.json_at(path)) }

// The item that should stand for the audit at this path.
fn listing(reader: TestClient, audit: Str, errors: Int) -> ListedDraw {
  drawn_at = moment_at(reader.get("{audit}/sample"), "drawn_at")
  ListedDraw { id: audit.trim_prefix("/audits/"), drawn_at, errors }
}

// Loads a diesel line of 500 kg and a gas line, and returns the audit's path.
fn loaded(auditor: TestClient, sent: Str = terms("Acme", "pat"), gas_kg: Quantity = 500) -> Text {
  audit = "/audits/{auditor.post("/audits", sent).text_at("id")}"
  _ = load(auditor, audit, [entry(500), Entry { ..entry(0, "gas"), quantity: gas_kg }])
  audit
}

// The interval picks one of two lines of 500 kg.
fn drawn(auditor: TestClient, sent: Str = terms("Acme", "pat"), gas_kg: Quantity = 500) -> Text {
  audit = loaded(auditor, sent, gas_kg)
  expect draw(auditor, audit, 1_000).status() == 201
  audit
}

// Records that the pick's evidence agrees, and issues the report.
fn issue_clean(auditor: TestClient, audit: Str) -> Reply {
  _ = record(auditor, audit, picked(auditor, audit, "random")[0], :seen(seen(500)))
  auditor.post("{audit}/report", "")
}

test "a report tells the partner about a draw that was left with missing evidence" with scenarios {
  with_server(() => {
    (ann, pat) = (sign_up("ann"), sign_up("pat"))
    a = drawn(ann)
    _ = record(ann, a, picked(ann, a, "random")[0], :missing)
    b = drawn(ann)
    issued = issue_clean(ann, b)
    for total in ["known", "projected"] { expect issued.json_at("{total}.net_kg") == "0.000" }
    expect other_draws_in(issued) == [listing(ann, a, errors: 1)]
    expect pat.get("{b}/report").body == issued.body
  })
}

test "a report's list is fixed when it's issued, and a later one sees later work" with scenarios {
  with_server(() => {
    (ann, pat) = (sign_up("ann"), sign_up("pat"))
    a = drawn(ann)
    _ = record(ann, a, picked(ann, a, "random")[0], :missing)
    b = drawn(ann)
    issued = issue_clean(ann, b)

    c = drawn(ann)
    _ = record(ann, a, picked(ann, a, "random")[0], :seen(seen(500)))
    start([])
    expect pat.get("{b}/report").body == issued.body
    expect other_draws_in(ann.post("{a}/report", ""))
      == [listing(ann, b, errors: 0), listing(ann, c, errors: 0)]
  })
}

test "an audit that was never drawn isn't listed, and an empty list stays empty" with scenarios {
  with_server(() => {
    (ann, pat) = (sign_up("ann"), sign_up("pat"))
    _ = loaded(ann)
    expect ann.delete(loaded(ann)).status() == 204
    audit = drawn(ann)
    expect issue_clean(ann, audit).json_at("other_draws") == "[]"

    start([])
    expect pat.get("{audit}/report").json_at("other_draws") == "[]"
  })
}

test "a draw is listed if it has the same client's name or the same total" with scenarios {
  with_server(() => {
    (ann, _) = (sign_up("ann"), sign_up("pat"))
    same_name = drawn(ann, terms("ACME", "pat"), gas_kg: 1_500)
    same_total = drawn(ann, terms("Acme Ltd", "pat"))
    _ = drawn(ann, terms("Acme Ltd", "pat"), gas_kg: 500.001)
    expect other_draws_in(issue_clean(ann, drawn(ann)))
      == [listing(ann, same_name, errors: 0), listing(ann, same_total, errors: 0)]
  })
}

test "a name counts if it was held at any time from the draw to the report" with scenarios {
  with_server(() => {
    (ann, pat) = (sign_up("ann"), sign_up("pat"))
    now_same = drawn(ann, terms("Acme Ldt", "pat"), gas_kg: 1_500)
    once_same = drawn(ann, terms("Acme", "pat"), gas_kg: 2_500)
    later_same = drawn(ann, terms("Borealis", "pat"), gas_kg: 3_500)
    _ = scenes.correct(ann, now_same, "Acme")
    _ = scenes.correct(ann, once_same, "Borealis")
    audit = drawn(ann)
    issued = issue_clean(ann, audit)
    expect other_draws_in(issued)
      == [now_same, once_same].map(other => listing(ann, other, errors: 0))

    _ = scenes.correct(ann, later_same, "Acme")
    expect pat.get("{audit}/report").body == issued.body
  })
}

// Draws one line, at an interval that picks it.
fn drawn_line(auditor: TestClient, client: Str, kg: Int, renamed: Str? = none) -> Text {
  audit = "/audits/{auditor.post("/audits", terms(client, "pat")).text_at("id")}"
  _ = load(auditor, audit, [entry(kg)])
  if renamed is some(name) { expect scenes.correct(auditor, audit, name).status() == 200 }
  expect draw(auditor, audit, 500).status() == 201
  audit
}

test "renaming either audit after its draw doesn't hide the first from the partner" with scenarios {
  with_server(() => {
    (ann, _) = (sign_up("ann"), sign_up("pat"))
    way = each("first", "second", "twice")
    first = drawn_line(ann, if way == "twice" { "Acme Ldt" } else { "Acme" }, 500)
    _ = record(ann, first, 1, :missing)
    second = drawn_line(ann, "Acme", 501)
    if way == "twice" { _ = scenes.correct(ann, first, "Acme") }
    expect scenes.correct(ann, if way == "second" { second } else { first }, "Zed").status() == 200

    start([])
    expect other_draws_in(scenes.finish(ann, second)) == [listing(ann, first, errors: 1)]
  })
}

test "a name that was replaced before the draw doesn't count" with scenarios {
  with_server(() => {
    (ann, _) = (sign_up("ann"), sign_up("pat"))
    _ = record(ann, drawn_line(ann, "Acme", 500, renamed: "Zed"), 1, :missing)
    expect other_draws_in(scenes.finish(ann, drawn_line(ann, "Acme", 501))) == []
  })
}

test "a Turkish name in capitals is the same name" with scenarios {
  with_server(() => {
    (ann, _) = (sign_up("ann"), sign_up("pat"))
    first = drawn_line(ann, "Şişecam", 502)
    expect other_draws_in(scenes.finish(ann, drawn_line(ann, "ŞİŞECAM", 503)))
      == [listing(ann, first, errors: 0)]
  })
}

test "a draw is listed if its period shares one day" with scenarios {
  with_server(() => {
    (ann, _) = (sign_up("ann"), sign_up("pat"))
    overlapping = drawn(ann, terms("Acme", "pat", period("2026-12-31", "2027-12-30")))
    _ = drawn(ann, terms("Acme", "pat", period("2027-01-01", "2027-12-31")))
    expect other_draws_in(issue_clean(ann, drawn(ann))) == [listing(ann, overlapping, errors: 0)]
  })
}

test "a draw with another auditor or partner isn't listed" with scenarios {
  with_server(() => {
    (ann, pat, sam) = (sign_up("ann"), sign_up("pat"), sign_up("sam"))
    _ = drawn(ann, terms("Acme", "sam"))
    _ = drawn(sam, terms("Acme", "pat"))
    _ = drawn(pat, terms("Acme", "ann"))
    expect other_draws_in(issue_clean(ann, drawn(ann))) == []
  })
}

test "errors counts large, random and extra lines, each once by its latest finding" with scenarios {
  with_server(() => {
    (ann, _, first) = scenes.drawn_audit([entry(100, "gas")] + List.filled(4, entry(25)))
    for _ in 0..2 { _ = record(ann, first, 1, :missing) }
    _ = record(ann, first, picked(ann, first, "random")[0], :seen(seen(26)))

    // One extra line is corrected to an error, one is corrected from one, and one is left.
    extra = picked(ann, first, "extra")
    _ = record(ann, first, extra[0], :seen(seen(25)))
    _ = record(ann, first, extra[0], :missing)
    _ = record(ann, first, extra[1], :missing)
    _ = record(ann, first, extra[1], :seen(seen(25)))
    expect other_draws_in(issue_clean(ann, drawn(ann))) == [listing(ann, first, errors: 3)]
  })
}

test "the earliest draw comes first, and a tie goes by id" with scenarios {
  with_server(() => {
    (ann, _) = (sign_up("ann"), sign_up("pat"))
    (a, b, c) = (loaded(ann), loaded(ann), loaded(ann))
    _ = draw(ann, c, 1_000)
    move_clock(1h)
    _ = draw(ann, b, 1_000)
    move_clock(-30s)  // The store's clock stands still through a short step back.
    _ = draw(ann, a, 1_000)

    listed = other_draws_in(issue_clean(ann, drawn(ann)))
    expect listed == [c, a, b].map(audit => listing(ann, audit, errors: 0))
    expect listed[1].drawn_at == listed[2].drawn_at and listed[1].id < listed[2].id
  })
}

test "a draw and a finding that race with a report are in it only if they came first"
    with scenarios {
  with_server(() => {
    (ann, pat) = (sign_up("ann"), sign_up("pat"))
    (other, audit) = (loaded(ann), drawn(ann))
    _ = record(ann, audit, picked(ann, audit, "random")[0], :seen(seen(500)))
    replies = simulate(only: [], () => tasks.map_index(2, i => {
      if i == 0 { return ann.post("{audit}/report", "") }
      _ = draw(ann, other, 500)
      record(ann, other, 1, :missing)
    }))

    // Times are whole milliseconds, so a write at the report's own time may be on either side.
    (issued_at, found_at) =
      (moment_at(replies[0], "issued_at"), moment_at(replies[1], "finding.recorded_at"))
    (clean, flawed) = (listing(ann, other, errors: 0), listing(ann, other, errors: 1))
    listed = other_draws_in(replies[0])
    expect (listed == [] and issued_at <= clean.drawn_at)
      or (listed == [clean] and clean.drawn_at <= issued_at <= found_at)
      or (listed == [flawed] and found_at <= issued_at)
    expect pat.get("{audit}/report").body == replies[0].body
  })
}
