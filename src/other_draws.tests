// Tests of the other draws that a report lists.
import json
import tasks
import server/scenarios { Reply, TestClient, move_clock, start }
import ./emissions { Quantity }
import ./fixtures { entry, period, seen }
import ./inventory { Entry }
import ./scenes {
  ListedDraw, draw, finish, interval, open_drawn, open_loaded, opening, other_draws_in, picked,
  record, sign_up, with_server,
}

fn moment_at(reply: Reply, path: Str) -> Moment { json.decode<Moment>(reply.json_at(path)) }

// The item that should stand for the audit at this path.
fn listing(reader: TestClient, audit: Str, errors: Int) -> ListedDraw {
  drawn_at = moment_at(reader.get("{audit}/sample"), "drawn_at")
  ListedDraw { id: audit.trim_prefix("/audits/"), drawn_at, errors }
}

// A diesel line of 500 kg, and a gas line.
fn two_lines(gas_kg: Quantity = 500) -> List<Entry> {
  [entry(500), Entry { ..entry(0, "gas"), quantity: gas_kg }]
}

// The interval picks one of two lines of 500 kg.
fn drawn(auditor: TestClient, details: Str = opening(), gas_kg: Quantity = 500) -> Text {
  open_drawn(auditor, two_lines(gas_kg), interval(1_000), details)
}

test "a report tells the partner about a draw that was left with missing evidence" with scenarios {
  with_server(() => {
    (ann, pat) = (sign_up("ann"), sign_up("pat"))
    a = drawn(ann)
    _ = record(ann, a, picked(ann, a, "random")[0], :missing)
    b = drawn(ann)
    issued = finish(ann, b)
    for total in ["known", "projected"] { expect issued.json_at("{total}.net_kg") == "0.000" }
    expect other_draws_in(issued) == [listing(ann, a, errors: 1)]
    expect pat.get("{b}/report").body == issued.body
  })
}

test "a report's list is fixed when it's issued, and a later one sees later work" with scenarios {
  with_server(() => {
    (ann, pat) = (sign_up("ann"), sign_up("pat"))
    a = drawn(ann)
    _ = record(ann, a, picked(ann, a, "random")[0], :missing)
    b = drawn(ann)
    issued = finish(ann, b)

    c = drawn(ann)
    _ = record(ann, a, picked(ann, a, "random")[0], :seen(seen(500)))
    start([])
    expect pat.get("{b}/report").body == issued.body
    expect other_draws_in(ann.post("{a}/report", ""))
      == [listing(ann, b, errors: 0), listing(ann, c, errors: 0)]
  })
}

test "an audit that was never drawn isn't listed, and an empty list stays empty" with scenarios {
  with_server(() => {
    (ann, pat) = (sign_up("ann"), sign_up("pat"))
    _ = open_loaded(ann, two_lines())
    expect ann.delete(open_loaded(ann, two_lines())).status() == 204
    audit = drawn(ann)
    expect finish(ann, audit).json_at("other_draws") == "[]"

    start([])
    expect pat.get("{audit}/report").json_at("other_draws") == "[]"
  })
}

test "a draw is listed if it has the same client's name or the same total" with scenarios {
  with_server(() => {
    (ann, _) = (sign_up("ann"), sign_up("pat"))
    same_name = drawn(ann, opening("ACME"), gas_kg: 1_500)
    same_total = drawn(ann, opening("Acme Ltd"))
    _ = drawn(ann, opening("Acme Ltd"), gas_kg: 500.001)
    expect other_draws_in(finish(ann, drawn(ann)))
      == [listing(ann, same_name, errors: 0), listing(ann, same_total, errors: 0)]
  })
}

test "a name counts if it was held at any time from the draw to the report" with scenarios {
  with_server(() => {
    (ann, pat) = (sign_up("ann"), sign_up("pat"))
    now_same = drawn(ann, opening("Acme Ldt"), gas_kg: 1_500)
    once_same = drawn(ann, opening("Acme"), gas_kg: 2_500)
    later_same = drawn(ann, opening("Borealis"), gas_kg: 3_500)
    _ = scenes.correct(ann, now_same, "Acme")
    _ = scenes.correct(ann, once_same, "Borealis")
    audit = drawn(ann)
    issued = finish(ann, audit)
    expect other_draws_in(issued)
      == [now_same, once_same].map(other => listing(ann, other, errors: 0))

    _ = scenes.correct(ann, later_same, "Acme")
    expect pat.get("{audit}/report").body == issued.body
  })
}

test "renaming either audit after its draw doesn't hide the first from the partner" with scenarios {
  with_server(() => {
    (ann, _) = (sign_up("ann"), sign_up("pat"))
    way = each("first", "second", "twice")
    client = if way == "twice" { "Acme Ldt" } else { "Acme" }
    first = open_drawn(ann, [entry(500)], interval(500), opening(client))
    _ = record(ann, first, 1, :missing)
    second = open_drawn(ann, [entry(501)], interval(500))
    if way == "twice" { _ = scenes.correct(ann, first, "Acme") }
    expect scenes.correct(ann, if way == "second" { second } else { first }, "Zed").status() == 200

    start([])
    expect other_draws_in(finish(ann, second)) == [listing(ann, first, errors: 1)]
  })
}

test "a name that was replaced before the draw doesn't count" with scenarios {
  with_server(() => {
    (ann, _) = (sign_up("ann"), sign_up("pat"))
    first = open_loaded(ann, [entry(500)])
    expect scenes.correct(ann, first, "Zed").status() == 200
    expect draw(ann, first, 500).status() == 201
    _ = record(ann, first, 1, :missing)
    expect other_draws_in(finish(ann, open_drawn(ann, [entry(501)], interval(500)))) == []
  })
}

test "a Turkish name in capitals is the same name" with scenarios {
  with_server(() => {
    (ann, _) = (sign_up("ann"), sign_up("pat"))
    first = open_drawn(ann, [entry(502)], interval(500), opening("Şişecam"))
    second = open_drawn(ann, [entry(503)], interval(500), opening("ŞİŞECAM"))
    expect other_draws_in(finish(ann, second)) == [listing(ann, first, errors: 0)]
  })
}

test "a draw is listed if its period shares one day" with scenarios {
  with_server(() => {
    (ann, _) = (sign_up("ann"), sign_up("pat"))
    overlapping = drawn(ann, opening("Acme", "pat", period("2026-12-31", "2027-12-30")))
    _ = drawn(ann, opening("Acme", "pat", period("2027-01-01", "2027-12-31")))
    expect other_draws_in(finish(ann, drawn(ann))) == [listing(ann, overlapping, errors: 0)]
  })
}

test "a draw with another auditor or partner isn't listed" with scenarios {
  with_server(() => {
    (ann, pat, sam) = (sign_up("ann"), sign_up("pat"), sign_up("sam"))
    _ = drawn(ann, opening("Acme", "sam"))
    _ = drawn(sam, opening("Acme", "pat"))
    _ = drawn(pat, opening("Acme", "ann"))
    expect other_draws_in(finish(ann, drawn(ann))) == []
  })
}

test "errors counts large, random and extra lines, each once by its latest finding" with scenarios {
  with_server(() => {
    (ann, _, first) = scenes.drawn_audit([entry(100, "gas")] + List.filled(4, entry(25)))
    for _ in 0..2 { _ = record(ann, first, 1, :missing) }
    _ = record(ann, first, picked(ann, first, "random")[0], :seen(seen(26)))

    // One extra line is corrected to an error, one is corrected from one, and one is left.
    extra = picked(ann, first, "extra")
    _ = record(ann, first, extra[0], :seen(seen(25)))
    _ = record(ann, first, extra[0], :missing)
    _ = record(ann, first, extra[1], :missing)
    _ = record(ann, first, extra[1], :seen(seen(25)))
    expect other_draws_in(finish(ann, drawn(ann))) == [listing(ann, first, errors: 3)]
  })
}

test "the earliest draw comes first, and a tie goes by id" with scenarios {
  with_server(() => {
    (ann, _) = (sign_up("ann"), sign_up("pat"))
    (a, b, c) =
      (open_loaded(ann, two_lines()), open_loaded(ann, two_lines()), open_loaded(ann, two_lines()))
    _ = draw(ann, c, 1_000)
    move_clock(1h)
    _ = draw(ann, b, 1_000)
    move_clock(-30s)  // The store's clock stands still through a short step back.
    _ = draw(ann, a, 1_000)

    listed = other_draws_in(finish(ann, drawn(ann)))
    expect listed == [c, a, b].map(audit => listing(ann, audit, errors: 0))
    expect listed[1].drawn_at == listed[2].drawn_at and listed[1].id < listed[2].id
  })
}

test "a draw and a finding that race with a report are in it only if they came first"
    with scenarios {
  with_server(() => {
    (ann, pat) = (sign_up("ann"), sign_up("pat"))
    (other, audit) = (open_loaded(ann, two_lines()), drawn(ann))
    _ = record(ann, audit, picked(ann, audit, "random")[0], :seen(seen(500)))
    replies = simulate(only: [], () => tasks.map_index(2, i => {
      if i == 0 { return ann.post("{audit}/report", "") }
      _ = draw(ann, other, 500)
      record(ann, other, 1, :missing)
    }))

    // Times are whole milliseconds, so a write at the report's own time may be on either side.
    (issued_at, found_at) =
      (moment_at(replies[0], "issued_at"), moment_at(replies[1], "finding.recorded_at"))
    (clean, flawed) = (listing(ann, other, errors: 0), listing(ann, other, errors: 1))
    listed = other_draws_in(replies[0])
    expect (listed == [] and issued_at <= clean.drawn_at)
      or (listed == [clean] and clean.drawn_at <= issued_at <= found_at)
      or (listed == [flawed] and found_at <= issued_at)
    expect pat.get("{audit}/report").body == replies[0].body
  })
}
