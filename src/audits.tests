import tasks
import server/scenarios { TestClient, anonymous, move_clock, start }
import ./fixtures
import ./scenes { correct, is_refused, open_audit, picked, record, opening, sign_up, with_server }

test "an audit names its auditor and another member as its partner" with scenarios {
  with_server(() => {
    (ann, _) = (sign_up("ann"), sign_up("pat"))
    opened = ann.post("/audits", opening("Acme", "PAT"))
    expect opened.status() == 201
    expect opened.text_at("auditor") == "ann" and opened.text_at("partner") == "pat"

    expect is_refused(ann.post("/audits", opening("Acme", "ann")), 400, "own_partner")
    expect ann.post("/audits", opening("Acme", "nobody")).text_at("field") == "partner"
    expect ann.post("/audits", opening(" ")).text_at("field") == "client"
    expect ann.post("/audits", opening("Acme").replace("2026-12", "2025-12")).status() == 400
    expect anonymous().post("/audits", opening("Acme")).status() == 401
  })
}

test "the partner sees an audit, only the auditor discards it, and nobody else finds it"
    with scenarios {
  with_server(() => {
    (ann, pat, eve) = (sign_up("ann"), sign_up("pat"), sign_up("eve"))
    audit = open_audit(ann)
    expect pat.get(audit).text_at("client") == "Acme"
    expect eve.get(audit).status() == 404 and eve.delete(audit).status() == 404
    expect eve.get("/audits").int_at("items.size") == 0

    expect is_refused(pat.delete(audit), 403, "not_auditor")
    expect ann.delete(audit).status() == 204
    for person in [ann, pat] {
      expect person.get(audit).status() == 404 and person.get("/audits").int_at("items.size") == 0
    }
  })
}

test "audits are listed in pages, newest first" with scenarios {
  with_server(() => {
    (ann, pat) = (sign_up("ann"), sign_up("pat"))
    for client in ["A", "B", "C"] { _ = ann.post("/audits", opening(client)) }
    first = pat.get("/audits?limit=2")
    expect first.text_at("items.0.client") == "C" and first.int_at("items.size") == 2
    second = pat.get("/audits?from={first.text_at("next")}")
    expect second.text_at("items.0.client") == "A" and second.json_at("next") == "null"
  })
}

// Ann opens an audit for "Acme Ldt" with Pat as its partner, and loads two diesel lines of 500 kg.
fn misspelled_audit() -> (TestClient, TestClient, Text) {
  (ann, pat) = (sign_up("ann"), sign_up("pat"))
  (ann, pat, scenes.open_loaded(ann, List.filled(2, fixtures.entry(500)), opening("Acme Ldt")))
}

test "a corrected name is all that changes, for both people and after a restart" with scenarios {
  with_server(() => {
    (ann, pat, audit) = misspelled_audit()
    before = ann.get(audit).body
    move_clock(1h)
    corrected = correct(ann, audit, "Acme Ltd")
    expect corrected.status() == 200 and corrected.text_at("client") == "Acme Ltd"
    expect corrected.text_at("stage") == "planning"
    expect corrected.int_at("lines") == 2 and corrected.json_at("claimed_kg") == "1000.000"
    expect corrected.body == before.replace("Acme Ldt", "Acme Ltd")

    for is_restarted in [false, true] {
      if is_restarted { start([]) }
      for person in [ann, pat] {
        expect person.get(audit).body == corrected.body
        expect person.get("/audits").json_at("items") == "[{corrected.body}]"
      }
    }
  })
}

test "a correction after the draw leaves the work as it was, and is in the report" with scenarios {
  with_server(() => {
    (ann, _, audit) = misspelled_audit()
    _ = scenes.draw(ann, audit, 1_000)
    number = picked(ann, audit, "random")[0]
    _ = record(ann, audit, number, :missing)
    expect picked(ann, audit, "extra") == [3 - number]

    parts = ["inventory", "sample", "picks", "picks/{number}/findings"]
    before = parts.map(name => ann.get("{audit}/{name}").body)
    expect correct(ann, audit, "Acme Ltd").text_at("stage") == "testing"
    expect parts.map(name => ann.get("{audit}/{name}").body) == before

    issued = scenes.finish(ann, audit)
    expect issued.text_at("audit.client") == "Acme Ltd"
    expect issued.json_at("known.overstated_kg") == "500.000"
    expect issued.json_at("projected.overstated_kg") == "1000.000"
  })
}

test "a correction after the report shows everywhere but in that report" with scenarios {
  with_server(() => {
    (ann, pat, audit) = misspelled_audit()
    _ = scenes.draw(ann, audit, 1_000)
    issued = scenes.finish(ann, audit)
    for client in ["Acme Ldt", "Acme Ltd", "Acme plc", "Acme Ldt", "Acme Ltd"] {
      corrected = correct(ann, audit, client)
      expect corrected.text_at("client") == client and corrected.text_at("stage") == "reported"
      start([])
      for person in [ann, pat] {
        expect person.get(audit).body == corrected.body
        expect person.get("/audits").json_at("items") == "[{corrected.body}]"
        expect person.get("{audit}/report").body == issued.body
      }
    }
  })
}

test "corrections that race with the report never change it" with scenarios {
  with_server(() => {
    (ann, pat, audit) = misspelled_audit()
    _ = scenes.draw(ann, audit, 1_000)
    _ = record(ann, audit, picked(ann, audit, "random")[0], fixtures.supporting(500))
    names = ["Acme Ltd", "Acme plc"]
    replies = simulate(only: [], () => tasks.map_index(3, i => {
      if i == 2 { ann.post("{audit}/report", "") } else { correct(ann, audit, names[i]) }
    }))

    // A correction's reply says whether it came before the report.
    var earlier = List<Text>(), later = List<Text>()
    for i, name in names {
      expect replies[i].text_at("client") == name
      if replies[i].text_at("stage") == "testing" { earlier.push(name) } else { later.push(name) }
    }

    in_report = replies[2].text_at("audit.client")
    expect if earlier.is_empty() { in_report == "Acme Ldt" } else { earlier.has(in_report) }
    current = pat.get(audit).text_at("client")
    expect if later.is_empty() { current == in_report } else { later.has(current) }
    expect pat.get("{audit}/report").body == replies[2].body
  })
}

test "only the auditor corrects a name" with scenarios {
  with_server(() => {
    (ann, pat, audit) = misspelled_audit()
    eve = sign_up("eve")
    for client in ["Acme Ltd", "Acme Ldt"] {
      expect is_refused(correct(pat, audit, client), 403, "not_auditor")
      expect correct(eve, audit, client).status() == 404
      expect correct(anonymous(), audit, client).status() == 401
      expect correct(ann, "/audits/{"0".repeat(32)}", client).status() == 404
    }

    expect ann.get(audit).text_at("client") == "Acme Ldt"
  })
}

test "a correction takes a name that opening an audit would, and nothing else" with scenarios {
  with_server(() => {
    (ann, _, audit) = misspelled_audit()
    for client in ["", "   ", "a".repeat(201), "é".repeat(101)] {
      expect correct(ann, audit, client).status() == 400
      expect ann.post("/audits", opening(client)).status() == 400
    }

    for body in [
      `{}`,
      `{"client":null}`,
      `{"client":5}`,
      `{"client":"Acme Ltd","period":{"from":"2026-01-01","to":"2026-12-31"}}`,
      `{"client":"Acme Ltd","partner":"pat"}`,
      `{"client":"Acme Ltd","reported_client":"Acme Ltd"}`,
    ] {
      expect ann.patch(audit, body).status() == 400
    }

    expect ann.get(audit).text_at("client") == "Acme Ldt"
    expect correct(ann, audit, "a".repeat(200)).text_at("client") == "a".repeat(200)
  })
}

test "a name is kept as typed, and its audit keeps its place in the list" with scenarios {
  with_server(() => {
    (ann, _, audit) = misspelled_audit()
    _ = ann.post("/audits", opening("Borealis"))
    for client in ["Acme Ldt", "ACME LDT", " Émile & Fils ", " E\u{301}mile & Fils "] {
      corrected = correct(ann, audit, client)
      expect corrected.status() == 200 and corrected.text_at("client") == client
      listed = ann.get("/audits")
      expect listed.int_at("items.size") == 2 and listed.text_at("items.0.client") == "Borealis"
      expect listed.json_at("items.1") == corrected.body
    }
  })
}

test "an audit may have ten names from its draw on, and any number before" with scenarios {
  with_server(() => {
    (ann, _, audit) = misspelled_audit()
    for n in reverse 1..=20 { expect correct(ann, audit, "N{n}").status() == 200 }
    _ = scenes.draw(ann, audit, 1_000)
    for n in 2..=10 { expect correct(ann, audit, "N{n}").status() == 200 }

    if each(false, true) { _ = scenes.finish(ann, audit) }
    expect correct(ann, audit, "N11").status() == 409
    expect ann.get(audit).text_at("client") == "N10"
    for client in ["n3", " N3 ", "N10", "n1"] {
      expect correct(ann, audit, client).text_at("client") == client
    }

    start([])
    expect correct(ann, audit, "N11").status() == 409
  })
}

test "of two corrections that race for the tenth name, one is refused" with scenarios {
  with_server(() => {
    (ann, _, audit) = misspelled_audit()
    _ = scenes.draw(ann, audit, 1_000)
    for n in 2..=9 { _ = correct(ann, audit, "N{n}") }
    statuses =
      simulate(only: [], () => tasks.map(["A", "B"], name => correct(ann, audit, name).status()))
    expect statuses.sorted() == [200, 409]
    expect ann.get(audit).text_at("client") == if statuses[0] == 200 { "A" } else { "B" }
  })
}
