// Tests of the whole server. The searches here find each route by themselves.
import json
import server/access_test { Customer }
import server/request_search
import server/scenarios { Reply, TestClient, anonymous }
import server/two_worlds
import ./emissions { Kg }
import ./evidence { Evidence, Seen }
import ./fixtures
import ./model { Model, ModelLine, ModelTerms, Showing }
import ./scenes {
  draw, interval, log_in, open_drawn, open_loaded, opening, record, sign_up, with_server,
}

fn plan_of(audit: Str) -> Text { "{audit}/plan?materiality_kg=30&confidence=95" }

// A customer is an auditor and a partner, with an audit at each stage.
fn set_up_customer(name: Str) -> Customer {
  (auditor, partner, spare) = (sign_up(name), sign_up("{name}-partner"), log_in(name))
  details = opening("{name} Ltd", "{name}-partner")
  lines = [100, 10, 10, 10, 10].map(kg => fixtures.entry(kg, "{name} fuel"))

  terms = `{"materiality_kg":30,"confidence":95,"trivial_kg":1}`
  reported = open_drawn(auditor, lines, terms, details)
  for number in 1..=5 {
    _ = record(auditor, reported, number, :seen(Seen {
      ..fixtures.seen(10),
      document: "{name} bill",
    }))
  }

  _ = auditor.post("{reported}/report", "")

  testing = open_drawn(auditor, lines, interval(100), details)
  _ = record(auditor, testing, 1, :seen(Seen { ..fixtures.seen(100), document: "{name} bill" }))

  file =
    "document,activity,quantity,unit,from,to,factor\n{name} bill,gas,5,kWh,2026-01-01,2026-01-31,2"
  _ = auditor.put("{open_loaded(auditor, lines, details)}/inventory.csv", file, :text)

  Customer {
    people: [auditor, partner],
    refused: [(partner, "POST PUT PATCH DELETE /audits/:id/*")],
    leavers: [(spare, spare.new_request("POST", "/logout", ""))],
  }
}

// The tests of two worlds can't have this in their scenes. They'd try every combination of words in
// the plan's three inputs, which is too many to finish, so they ask for it by `also_get`.
fn set_up_with_plan(name: Str) -> Customer {
  customer = set_up_customer(name)
  auditor = customer.people[0]
  _ = auditor.get(plan_of("/audits/{auditor.get("/audits").text_at("items.0.id")}"))
  customer
}

test "no sequence of requests breaks a rule" (seed: request_search.Seed) with scenarios {
  set_time_limit(120s)
  request_search.run(with_server, seed, set_up_with_plan)
}

test "each route keeps audits apart" with scenarios {
  set_time_limit(5m)

  // An auditor may name any member as the partner, which shares only the auditor's own audit.
  access_test.run(with_server, set_up_with_plan, [:shared_input("POST /audits", "partner")])
}

// Ann records the finding in only one of two worlds, and the outsiders then try every route in
// both.
test "nobody outside an audit can tell that it found an error" with scenarios {
  set_time_limit(5m)
  two_worlds.run(with_server, worlds => {
    (ann, _, audit) = scenes.drawn_audit([fixtures.entry(100), fixtures.entry(0)])
    outsider = set_up_customer("bo").people[0]
    _ = worlds.secretly(
      owner: ann,
      outsiders: [outsider, anonymous()],
      () => record(ann, audit, 1, :missing),
    )
    worlds.also_get([plan_of(audit)])
  })
}

// A refusal for being at the wrong stage would give these away.
test "nobody outside an audit can tell that it was drawn, or reported" with scenarios {
  set_time_limit(5m)
  is_drawn = each(false, true)
  two_worlds.run(with_server, worlds => {
    (ann, _) = (sign_up("ann"), sign_up("pat"))
    audit = open_loaded(ann, [fixtures.entry(100)])
    if is_drawn {
      _ = draw(ann, audit, 100)
      _ = record(ann, audit, 1, :missing)
    }

    outsider = set_up_customer("bo").people[0]
    _ = worlds.secretly(owner: ann, outsiders: [outsider], () => {
      if is_drawn { ann.post("{audit}/report", "") } else { draw(ann, audit, 100) }
    })

    worlds.also_get([plan_of(audit)])
  })
}

type Lines = List<ModelLine> where it.size <= 12
type Findings = List<(u8, Showing)> where it.size <= 12

test "an audit agrees with a plain model, from the draw to the partner's report" (
  drawn: Lines,
  findings: Findings,
  rest: [Showing; 3],
) with scenarios {
  set_time_limit(120s)
  compare_with_model(drawn, none, findings, rest)
}

test "so does an audit that's drawn by terms" (
  drawn: Lines,
  agreed: ModelTerms,
  findings: Findings,
  rest: [Showing; 3],
) with scenarios {
  set_time_limit(120s)
  compare_with_model(drawn, agreed, findings, rest)
}

// Either way, the interval is 100 kg.
fn basis_of(agreed: ModelTerms?) -> Text {
  given = agreed else return interval(100)
  json.object()
    .put("materiality_kg", Kg.units(given.materiality_grams(100)))
    .put("confidence", given.level.percent)
    .put("expected_kg", given.expected_kg)
    .put("trivial_kg", given.trivial_kg)
    .finish()
}

fn compare_with_model(drawn: Lines, agreed: ModelTerms?, findings: Findings, rest: [Showing; 3]) {
  with_server(() => {
    // These add up to the interval, so an audit has one random line among them, on average.
    lines = drawn + [7, 13, 20, 30, 30].map(kg => ModelLine { kg: u8(kg), fuel: :diesel })
    (ann, pat, audit) = scenes.drawn_audit(
      lines.map(line => fixtures.entry(line.kg, line.fuel.name)),
      basis_of(agreed),
    )
    start_grams = grams_at(pat.get("{audit}/sample"), "start_kg")
    var plain = Model(lines, 100, agreed, start_grams, scenes.offsets_in_grams(pat, audit))

    // Any line may be tried, or corrected. Then the auditor works through those that are left.
    for (choice, shown) in findings {
      number = Int(choice) % lines.size + 1
      status = record(ann, audit, number, evidence_for(lines[number - 1], shown)).status()
      expect status == if plain.record(number, shown) { 201 } else { 404 }
    }

    while plain.unexamined().last() is some(number) {
      expect scenes.is_refused(ann.post("{audit}/report", ""), 409, "unexamined")
      shown = rest[number % 3]
      expect record(ann, audit, number, evidence_for(lines[number - 1], shown)).status() == 201
      _ = plain.record(number, shown)
    }

    for reason in ["large", "random", "extra"] {
      expect scenes.picked(pat, audit, reason) == plain.picked(reason)
    }

    expect ann.post("{audit}/report", "").status() == 201
    expect_report(pat.get("{audit}/report"), plain)
  })
}

fn evidence_for(line: ModelLine, shown: Showing) -> Evidence {
  match shown {
    :agrees => :seen(fixtures.seen(line.kg))
    :missing => :missing
    :wrong_unit => :seen(Seen { ..fixtures.seen(line.kg), unit: "gallon" })
    :quantity(litres) => :seen(fixtures.seen(litres))
  }
}

fn expect_report(received: Reply, plain: Model) {
  for path, count in plain.counts() { expect received.int_at(path) == count }
  for path, grams in plain.totals() {
    expect grams_at(received, "{path}.overstated_kg") == grams.sum(part => max(part, 0))
    expect grams_at(received, "{path}.understated_kg") == grams.sum(part => max(-part, 0))
    expect grams_at(received, "{path}.net_kg") == grams.sum()
  }

  expect grams_at(received, "small_lines_claim_kg") == plain.small_lines_kg() * 1_000
  if plain.conclusion() is some((over, under, verdict)) {
    scenes.expect_conclusion(received, Kg.units(over), Kg.units(under), verdict)
  } else {
    expect received.json_at("conclusion") == "null"
  }
}

fn grams_at(reply: Reply, path: Str) -> Int { json.decode<Kg>(reply.json_at(path)).units }
