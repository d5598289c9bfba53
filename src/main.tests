// Tests of the whole server. The searches here find each route by themselves.
import server/access_test { Customer }
import server/request_search
import server/scenarios { TestClient, anonymous }
import server/two_worlds
import ./evidence { Seen }
import ./fixtures
import ./scenes { draw, load, log_in, record, sign_up, terms, with_server }

fn loaded_audit(auditor: TestClient, name: Str) -> Text {
  audit = "/audits/{auditor.post("/audits", terms("{name} Ltd", "{name}-partner")).text_at("id")}"
  _ = load(auditor, audit, [100, 10, 10, 10, 10].map(kg => fixtures.entry(kg, "{name} fuel")))
  audit
}

// A customer is an auditor and a partner, with an audit at each stage.
fn set_up_customer(name: Str) -> Customer {
  (auditor, partner, spare) = (sign_up(name), sign_up("{name}-partner"), log_in(name))
  reported = loaded_audit(auditor, name)
  _ = draw(auditor, reported, 10)
  for number in 1..=5 {
    _ = record(auditor, reported, number, :seen(Seen {
      ..fixtures.seen(10),
      document: "{name} bill",
    }))
  }

  _ = auditor.post("{reported}/report", "")

  testing = loaded_audit(auditor, name)
  _ = draw(auditor, testing, 100)
  _ = record(auditor, testing, 1, :seen(Seen { ..fixtures.seen(100), document: "{name} bill" }))

  file =
    "document,activity,quantity,unit,from,to,factor\n{name} bill,gas,5,kWh,2026-01-01,2026-01-31,2"
  _ = auditor.put("{loaded_audit(auditor, name)}/inventory.csv", file, :text)

  Customer {
    people: [auditor, partner],
    refused: [(partner, "POST PUT DELETE /audits/:id/*")],
    leavers: [(spare, spare.new_request("POST", "/logout", ""))],
  }
}

test "no sequence of requests breaks a rule" (seed: request_search.Seed) with scenarios {
  set_time_limit(120s)
  request_search.run(with_server, seed, set_up_customer)
}

test "each route keeps audits apart" with scenarios {
  set_time_limit(5m)

  // An auditor may name any member as the partner, which shares only the auditor's own audit.
  access_test.run(with_server, set_up_customer, [:shared_input("POST /audits", "partner")])
}

// Ann records the finding in only one of two worlds, and the outsiders then try every route in
// both.
test "nobody outside an audit can tell that it found an error" with scenarios {
  set_time_limit(5m)
  two_worlds.run(with_server, worlds => {
    (ann, _, audit) = scenes.drawn_audit([fixtures.entry(100), fixtures.entry(0)])
    outsider = set_up_customer("bo").people[0]
    _ = worlds.secretly(
      owner: ann,
      outsiders: [outsider, anonymous()],
      () => record(ann, audit, 1, :missing),
    )
  })
}
