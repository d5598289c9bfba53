import tasks
import server/scenarios { power_loss, start }
import ./emissions { Kg, Thousandths }
import ./evidence { Seen }
import ./fixtures { entry, period, seen, supporting }
import ./inventory { Entry }
import ./scenes {
  drawn_audit, expect_conclusion, finish, is_refused, picked, record, usual_lines, usual_terms,
  with_server,
}

expect [0, 5, -5, -1_250].map(grams => kilograms(grams).json())
  == ["0.000", "0.005", "-0.005", "-1.250"]

expect kilograms(100_000_000_000_000_000_000_001).json() == "100000000000000000000.001"

fn amounts(overstated: Int, understated: Int) -> Text {
  `{"overstated_kg":O.000,"understated_kg":U.000,"net_kg":N.000}`
    .replace("O", "{overstated}")
    .replace("U", "{understated}")
    .replace("N", "{overstated - understated}")
}

test "the partner receives the known and projected misstatements" with scenarios {
  with_server(() => {
    // Whatever the start, two of the ten small diesel lines are picked.
    (ann, pat, audit) =
      drawn_audit([entry(300, "gas"), entry(0, "solar")] + List.filled(10, entry(20)))
    random = picked(ann, audit, "random")
    _ = record(ann, audit, 1, :seen(seen(270)))
    _ = record(ann, audit, random[0], :missing)
    _ = record(ann, audit, random[1], :seen(seen(25)))

    // One extra line is wrong, which brings in the last two. The others are right.
    _ = record(ann, audit, picked(ann, audit, "extra")[0], :missing)
    expect is_refused(ann.post("{audit}/report", ""), 409, "unexamined")
    while ann.get("{audit}/sample").int_at("unexamined") > 0 {
      number = ann.get("{audit}/picks?show=unexamined").int_at("items.0.line.number")
      _ = record(ann, audit, number, :seen(seen(20)))
    }

    expect pat.get("{audit}/report").status() == 404
    expect is_refused(pat.post("{audit}/report", ""), 403, "not_auditor")
    issued = ann.post("{audit}/report", "")
    expect issued.json_at("known") == amounts(30 + 20 + 20, 5)
    expect issued.json_at("projected") == amounts(30 + 100, 25)
    expect issued.json_at("large.known") == amounts(30, 0)
    expect issued.json_at("random.known") == amounts(20, 5)
    expect issued.json_at("extra.known") == amounts(20, 0)
    for (reason, counts) in [("large", [1, 1, 0]), ("random", [2, 2, 1]), ("extra", [8, 1, 1])] {
      for i, name in ["examined", "errors", "missing_evidence"] {
        expect issued.int_at("{reason}.{name}") == counts[i]
      }
    }

    expect issued.json_at("small_lines_claim_kg") == "200.000"
    expect issued.int_at("lines_claiming_nothing") == 1
    expect issued.json_at("conclusion") == "null" and not issued.contains("materiality_kg")

    power_loss()
    start([])
    expect pat.get("/audits").text_at("items.0.stage") == "reported"
    expect pat.get("{audit}/report").body == issued.body
  })
}

test "an error that changes no kilograms widens testing, and is counted in the report"
    with scenarios {
  with_server(() => {
    (ann, pat, audit) = drawn_audit([entry(100), entry(0)])
    wrong = each(
      Seen { ..seen(100), unit: "gallon" },
      Seen { ..seen(100), period: period("2026-04-01", "2026-04-30") },
      Seen { ..seen(50), factor: 2 },
    )
    expect record(ann, audit, 1, :seen(wrong)).int_at("extra_lines.0.number") == 2
    _ = record(ann, audit, 2, :seen(seen(0)))
    _ = ann.post("{audit}/report", "")

    received = pat.get("{audit}/report")
    expect received.int_at("large.errors") == 1 and received.int_at("large.missing_evidence") == 0
    expect received.int_at("extra.examined") == 1 and received.int_at("extra.errors") == 0
    for total in ["known", "projected"] { expect received.json_at(total) == amounts(0, 0) }
  })
}

test "a line of exactly the interval isn't among the small lines, and one a gram less is"
    with scenarios {
  with_server(() => {
    (ann, pat, audit) = drawn_audit([
      entry(100),
      Entry { ..entry(0), quantity: 99.999 },
      Entry { ..entry(0), quantity: 0.001 },
    ])
    for number in 1..=3 { _ = record(ann, audit, number, :missing) }
    _ = ann.post("{audit}/report", "")

    received = pat.get("{audit}/report")
    expect received.json_at("small_lines_claim_kg") == "100.000"
    expect received.int_at("lines_claiming_nothing") == 0
    for reason in ["large", "random", "extra"] { expect received.int_at("{reason}.examined") == 1 }
    expect received.json_at("projected") == amounts(200, 0)
  })
}

test "a report waits for every large line, uses the latest findings and ends the audit"
    with scenarios {
  with_server(() => {
    (ann, _, audit) = drawn_audit([entry(100), entry(500)])
    expect is_refused(ann.post("{scenes.open_audit(ann)}/report", ""), 409, "not_drawn")
    _ = record(ann, audit, 1, :missing)
    _ = record(ann, audit, 1, :seen(seen(100)))
    expect ann.post("{audit}/report", "").text_at("message") == "Line 2 hasn't been examined."

    _ = record(ann, audit, 2, :seen(seen(500)))
    expect ann.post("{audit}/report", "").json_at("projected") == amounts(0, 0)
    for refused in [
      ann.post("{audit}/report", ""),
      record(ann, audit, 1, :missing),
      ann.delete(audit),
    ] {
      expect is_refused(refused, 409, "already_reported")
    }
  })
}

test "a correction that races with the report is either in it or refused" with scenarios {
  with_server(() => {
    (ann, pat, audit) = drawn_audit([entry(100)])
    _ = record(ann, audit, 1, :seen(seen(100)))
    statuses = simulate(only: [], () => tasks.map_index(2, i => {
      if i == 0 {
        record(ann, audit, 1, :missing).status()
      } else {
        ann.post("{audit}/report", "").status()
      }
    }))

    expect statuses == [201, 201] or statuses == [409, 201]
    expect pat.get("{audit}/report").json_at("known")
      == amounts(if statuses[0] == 201 { 100 } else { 0 }, 0)
  })
}

test "a clean audit is acceptable, and the partner reads the same after a restart" with scenarios {
  with_server(() => {
    (ann, pat, audit) = drawn_audit(usual_lines(), usual_terms)
    issued = finish(ann, audit)
    expect_conclusion(issued, 3_000, 3_000, "acceptable")
    expect issued.json_at("sample.materiality_kg") == "4600.000"

    power_loss()
    start([])
    expect pat.get("{audit}/report").body == issued.body
  })
}

test "an audit whose picks fill several pages is taken to its report" with scenarios {
  with_server(() => {
    (ann, pat, audit) = drawn_audit(List.filled(250, entry(100)))
    expect picked(pat, audit, "large") == List.filled_by(250, index => index + 1)
    expect finish(ann, audit).int_at("large.examined") == 250
  })
}

test "a limit at materiality is acceptable, and a gram more is inconclusive" with scenarios {
  with_server(() => {
    (grams, verdict) = each((0, "acceptable"), (1, "inconclusive"))
    (ann, _, audit) = drawn_audit(usual_lines(), usual_terms)
    random = picked(ann, audit, "random")
    _ = record(ann, audit, 1, supporting(1_585 - Thousandths.units(grams)))
    for i, kg in [400, 250, 550] { _ = record(ann, audit, random[i], :seen(seen(kg))) }
    expect_conclusion(finish(ann, audit), 4_600 + Kg.units(grams), 3_175, verdict)
  })
}

test "errors in extra lines can be material, though they don't move the limits" with scenarios {
  with_server(() => {
    (ann, _, audit) = drawn_audit(scenes.diesel_lines(), usual_terms)
    _ = record(ann, audit, picked(ann, audit, "random")[0], supporting(499.999))
    for i in 0..10 {
      _ = record(ann, audit, picked(ann, audit, "extra")[i], :missing)
    }

    issued = finish(ann, audit)
    expect issued.int_at("extra.missing_evidence") == 10
    expect issued.json_at("known.overstated_kg") == "5000.001"
    expect issued.json_at("projected.overstated_kg") == "0.002"
    expect_conclusion(issued, 3_000.004, 3_000, "material")
  })
}

test "a report is issued even if all twelve picks are missing" with scenarios {
  with_server(() => {
    (ann, _, audit) = drawn_audit(
      List.filled_by(24, i => entry(500, "fuel {i}")),
      `{"materiality_kg":2310,"confidence":90}`,
    )
    for number in picked(ann, audit, "random") { _ = record(ann, audit, number, :missing) }

    issued = finish(ann, audit)
    expect issued.status() == 201 and issued.int_at("random.missing_evidence") == 12
    expect_conclusion(issued, 17_810, 2_310, "material")
  })
}

test "when every line is large, the limits are what was found" with scenarios {
  with_server(() => {
    (ann, _, audit) = drawn_audit(usual_lines(), `{"materiality_kg":1500,"confidence":95}`)
    expect picked(ann, audit, "large").size == 21
    _ = record(ann, audit, 1, supporting(1_900))
    expect_conclusion(finish(ann, audit), 100, 0, "acceptable")
  })
}

test "a clean audit's limits are no more than its small lines claim" with scenarios {
  with_server(() => {
    (ann, _, audit) = drawn_audit(usual_lines()[..3], usual_terms)
    expect_conclusion(finish(ann, audit), 1_000, 1_000, "acceptable")
  })
}

test "errors that cancel out are still material" with scenarios {
  with_server(() => {
    (ann, _, audit) = drawn_audit([entry(5_000), entry(5_000)], usual_terms)
    _ = record(ann, audit, 1, :missing)
    _ = record(ann, audit, 2, supporting(10_000))

    issued = finish(ann, audit)
    expect issued.json_at("known.net_kg") == "0.000"
    expect_conclusion(issued, 5_000, 5_000, "material")
  })
}
