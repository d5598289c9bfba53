import tasks
import server/scenarios { power_loss, start }
import ./evidence { Seen }
import ./fixtures { entry, period, seen }
import ./inventory { Entry }
import ./scenes { drawn_audit, is_refused, picked, record, with_server }

expect [0, 5, -5, -1_250].map(grams => kilograms(grams).json())
  == ["0.000", "0.005", "-0.005", "-1.250"]

expect kilograms(100_000_000_000_000_000_000_001).json() == "100000000000000000000.001"

fn amounts(overstated: Int, understated: Int) -> Text {
  `{"overstated_kg":O.000,"understated_kg":U.000,"net_kg":N.000}`
    .replace("O", "{overstated}")
    .replace("U", "{understated}")
    .replace("N", "{overstated - understated}")
}

test "the partner receives the known and projected misstatements" with scenarios {
  with_server(() => {
    // Whatever the start, two of the ten small diesel lines are picked.
    (ann, pat, audit) =
      drawn_audit([entry(300, "gas"), entry(0, "solar")] + List.filled(10, entry(20)))
    random = picked(ann, audit, "random")
    _ = record(ann, audit, 1, :seen(seen(270)))
    _ = record(ann, audit, random[0], :missing)
    _ = record(ann, audit, random[1], :seen(seen(25)))

    // One extra line is wrong, which brings in the last two. The others are right.
    _ = record(ann, audit, picked(ann, audit, "extra")[0], :missing)
    expect is_refused(ann.post("{audit}/report", ""), 409, "unexamined")
    while ann.get("{audit}/sample").int_at("unexamined") > 0 {
      number = ann.get("{audit}/picks?show=unexamined").int_at("items.0.line.number")
      _ = record(ann, audit, number, :seen(seen(20)))
    }

    expect pat.get("{audit}/report").status() == 404
    expect is_refused(pat.post("{audit}/report", ""), 403, "not_auditor")
    issued = ann.post("{audit}/report", "")
    expect issued.json_at("known") == amounts(30 + 20 + 20, 5)
    expect issued.json_at("projected") == amounts(30 + 100, 25)
    expect issued.json_at("large.known") == amounts(30, 0)
    expect issued.json_at("random.known") == amounts(20, 5)
    expect issued.json_at("extra.known") == amounts(20, 0)
    for (reason, counts) in [("large", [1, 1, 0]), ("random", [2, 2, 1]), ("extra", [8, 1, 1])] {
      for i, name in ["examined", "errors", "missing_evidence"] {
        expect issued.int_at("{reason}.{name}") == counts[i]
      }
    }

    expect issued.json_at("small_lines_claim_kg") == "200.000"
    expect issued.int_at("lines_claiming_nothing") == 1

    power_loss()
    start([])
    expect pat.get("/audits").text_at("items.0.stage") == "reported"
    expect pat.get("{audit}/report").body == issued.body
  })
}

test "an error that changes no kilograms widens testing, and is counted in the report"
    with scenarios {
  with_server(() => {
    (ann, pat, audit) = drawn_audit([entry(100), entry(0)])
    wrong = each(
      Seen { ..seen(100), unit: "gallon" },
      Seen { ..seen(100), period: period("2026-04-01", "2026-04-30") },
      Seen { ..seen(50), factor: 2 },
    )
    expect record(ann, audit, 1, :seen(wrong)).int_at("extra_lines.0.number") == 2
    _ = record(ann, audit, 2, :seen(seen(0)))
    _ = ann.post("{audit}/report", "")

    received = pat.get("{audit}/report")
    expect received.int_at("large.errors") == 1 and received.int_at("large.missing_evidence") == 0
    expect received.int_at("extra.examined") == 1 and received.int_at("extra.errors") == 0
    for total in ["known", "projected"] { expect received.json_at(total) == amounts(0, 0) }
  })
}

test "a line of exactly the interval isn't among the small lines, and one a gram less is"
    with scenarios {
  with_server(() => {
    (ann, pat, audit) = drawn_audit([
      entry(100),
      Entry { ..entry(0), quantity: 99.999 },
      Entry { ..entry(0), quantity: 0.001 },
    ])
    for number in 1..=3 { _ = record(ann, audit, number, :missing) }
    _ = ann.post("{audit}/report", "")

    received = pat.get("{audit}/report")
    expect received.json_at("small_lines_claim_kg") == "100.000"
    expect received.int_at("lines_claiming_nothing") == 0
    for reason in ["large", "random", "extra"] { expect received.int_at("{reason}.examined") == 1 }
    expect received.json_at("projected") == amounts(200, 0)
  })
}

test "a report waits for every large line, uses the latest findings and ends the audit"
    with scenarios {
  with_server(() => {
    (ann, _, audit) = drawn_audit([entry(100), entry(500)])
    expect is_refused(ann.post("{scenes.open_audit(ann)}/report", ""), 409, "not_drawn")
    _ = record(ann, audit, 1, :missing)
    _ = record(ann, audit, 1, :seen(seen(100)))
    expect ann.post("{audit}/report", "").text_at("message") == "Line 2 hasn't been examined."

    _ = record(ann, audit, 2, :seen(seen(500)))
    expect ann.post("{audit}/report", "").json_at("projected") == amounts(0, 0)
    for refused in [
      ann.post("{audit}/report", ""),
      record(ann, audit, 1, :missing),
      ann.delete(audit),
    ] {
      expect is_refused(refused, 409, "already_reported")
    }
  })
}

test "a correction that races with the report is either in it or refused" with scenarios {
  with_server(() => {
    (ann, pat, audit) = drawn_audit([entry(100)])
    _ = record(ann, audit, 1, :seen(seen(100)))
    statuses = simulate(only: [], () => tasks.map_index(2, i => {
      if i == 0 {
        record(ann, audit, 1, :missing).status()
      } else {
        ann.post("{audit}/report", "").status()
      }
    }))

    expect statuses == [201, 201] or statuses == [409, 201]
    expect pat.get("{audit}/report").json_at("known")
      == amounts(if statuses[0] == 201 { 100 } else { 0 }, 0)
  })
}
