// What the server does at the edges that README.md and NOTES.md describe.
import json
import server/scenarios
import ./emissions { Unit }
import ./evidence { Evidence, Seen }
import ./fixtures
import ./inventory { Entry }
import ./scenes {
  correct, drawn_audit, expect_conclusion, interval, is_refused, open_audit, record, sign_up,
  with_server,
}

// A line of gas for January, which claims `kg`.
fn gas(kg: Int) -> Entry {
  Entry {
    ..fixtures.entry(kg, "gas"),
    unit: "kg",
    period: fixtures.period("2026-01-01", "2026-01-31"),
  }
}

fn agreeing(line: Entry) -> Seen {
  Entry { document, quantity, unit, period, factor, .. } = line
  Seen { document, quantity, unit, period, factor }
}

test "a line's texts are limited in bytes" with scenarios {
  with_server(() => {
    (ann, _) = (sign_up("ann"), sign_up("pat"))
    audit = open_audit(ann)
    body = json.object().put("lines", [gas(1_000)]).finish()
    for (text, most) in [(`"invoice"`, 100), (`"gas"`, 50), (`"kg"`, 20)] {
      for (letters, status) in [(most, 200), (most + 1, 400)] {
        sent = body.replace(text, json.quote("\u{e9}".repeat(letters)))
        expect ann.put("{audit}/inventory", sent).status() == status
      }
    }
  })
}

test "a finding's note is limited in bytes" with scenarios {
  with_server(() => {
    (ann, _, audit) = drawn_audit([gas(1_000)], interval(1_000))
    evidence = Evidence.seen(agreeing(gas(1_000)))
    for (letters, status) in [(1_000, 201), (1_001, 400)] {
      sent = json.object().put("evidence", evidence).put("note", "\u{e9}".repeat(letters)).finish()
      expect ann.post("{audit}/picks/1/findings", sent).status() == status
    }
  })
}

test "a bill that's claimed twice isn't noticed" with scenarios {
  with_server(() => {
    line = Entry { ..gas(1_000), document: "Invoice 7" }
    (ann, _, audit) = drawn_audit([line, line], `{"materiality_kg":300,"confidence":95}`)
    for number in 1..=2 { _ = record(ann, audit, number, :seen(agreeing(line))) }

    issued = ann.post("{audit}/report", "")
    expect issued.int_at("large.examined") == 2
    for reason in ["large", "random", "extra"] { expect issued.int_at("{reason}.errors") == 0 }
    expect_conclusion(issued, 0, 0, "acceptable")
  })
}

test "an upper limit can be below what's known, since extra lines never move it" with scenarios {
  with_server(() => {
    lines = [1_000, 0, 0, 0].map(kg => gas(kg))
    (ann, _, audit) = drawn_audit(lines, `{"materiality_kg":3000,"confidence":95}`)
    _ = record(ann, audit, 1, :seen(Seen { ..agreeing(lines[0]), unit: "lb" }))
    expect scenes.picked(ann, audit, "extra") == [2, 3, 4]
    for number in 2..=4 { _ = record(ann, audit, number, :seen(agreeing(gas(900)))) }

    issued = ann.post("{audit}/report", "")
    expect issued.json_at("known.understated_kg") == "2700.000"
    expect issued.json_at("projected")
      == `{"overstated_kg":0.000,"understated_kg":0.000,"net_kg":0.000}`
    expect_conclusion(issued, 0, 0, "acceptable")
  })
}

test "in a unit, the ohm and kelvin signs are their letters" with scenarios {
  with_server(() => {
    (sign, letter): (Unit, Unit) = each(("\u{2126}", "\u{3a9}"), ("\u{212a}", "k"))
    line = Entry { ..gas(1_000), unit: sign }
    (ann, _, audit) = drawn_audit([line], interval(1_000))
    recorded = record(ann, audit, 1, :seen(Seen { ..agreeing(line), unit: letter }))
    expect recorded.json_at("finding.faults") == "[]"
  })
}

test "a refused request doesn't use up its key" with scenarios {
  with_server(() => {
    (ann, _, audit) = drawn_audit([gas(1_000)], interval(1_000))
    keyed = ann.with_header("idempotency-key", "r")
    expect is_refused(keyed.post("{audit}/report", ""), 409, "unexamined")
    _ = record(ann, audit, 1, :missing)

    issued = keyed.post("{audit}/report", "")
    again = keyed.post("{audit}/report", "")
    expect issued.status() == 201 and again.status() == 201 and again.body == issued.body
    other = ann.with_header("idempotency-key", "s").post("{audit}/report", "")
    expect is_refused(other, 409, "already_reported")
  })
}

test "the errors among the picks are listed in pages" with scenarios {
  with_server(() => {
    (ann, pat, audit) = drawn_audit(List.filled(5, gas(1_000)), interval(1_000))
    for number in [2, 5] { _ = record(ann, audit, number, :missing) }

    first = pat.get("{audit}/picks?show=errors&limit=1")
    expect first.int_at("items.size") == 1 and first.int_at("items.0.line.number") == 2
    rest = pat.get("{audit}/picks?show=errors&from={first.text_at("next")}")
    expect rest.int_at("items.size") == 1 and rest.int_at("items.0.line.number") == 5
    expect rest.json_at("next") == "null"

    for query in ["limit=0", "limit=1001", "show=large"] {
      expect pat.get("{audit}/picks?{query}").status() == 400
    }
  })
}

test "bad terms and a bad name get their 400 before any 403, 404 or 409" with scenarios {
  with_server(() => {
    (ann, pat, audit) = drawn_audit([gas(1_000)], interval(1_000))
    eve = sign_up("eve")
    for (person, status) in [(ann, 409), (pat, 403), (eve, 404)] {
      path = "{audit}/sample"
      expect person.post(path, `{"materiality_kg":3000,"confidence":80}`).status() == 400
      expect person.post(path, `{"materiality_kg":3000,"confidence":95}`).status() == status
    }

    for (person, status) in [(pat, 403), (eve, 404)] {
      expect correct(person, audit, " ").status() == 400
      expect correct(person, audit, "Zed").status() == status
    }
  })
}
