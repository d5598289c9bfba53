import tasks
import server/scenarios
import ./evidence { Seen }
import ./fixtures { entry, seen, supporting }
import ./inventory { Activity, Entry }
import ./scenes { drawn_audit, is_refused, picked, with_server }

test "the auditor works through the unexamined picks" with scenarios {
  with_server(() => {
    (ann, pat, audit) = drawn_audit([entry(100), entry(200), entry(300)])
    expect scenes.record(ann, audit, 1, :seen(seen(100))).json_at("finding.faults") == "[]"
    short = scenes.record(ann, audit, 3, :seen(seen(310)))
    expect short.json_at("finding.faults") == `["quantity"]`
    expect short.json_at("finding.misstated_kg") == "-10.000"

    expect pat.get("{audit}/sample").int_at("unexamined") == 1
    expect pat.get("{audit}/picks").int_at("items.size") == 3
    for (filter, number) in [("unexamined", 2), ("errors", 3)] {
      listed = pat.get("{audit}/picks?show={filter}")
      expect listed.int_at("items.size") == 1 and listed.int_at("items.0.line.number") == number
    }
  })
}

test "evidence that turns up late corrects a finding, and the first one is kept" with scenarios {
  with_server(() => {
    (ann, pat, audit) = drawn_audit([entry(100)])
    missing =
      ann.post("{audit}/picks/1/findings", `{"evidence":{"status":"missing"},"note":"asked twice"}`)
    expect missing.json_at("finding.faults") == `["missing_evidence"]`
    expect missing.json_at("finding.misstated_kg") == "100.000"
    _ = scenes.record(ann, audit, 1, :seen(seen(100)))

    expect pat.get("{audit}/sample").int_at("unexamined") == 0
    expect pat.get("{audit}/picks").json_at("items.0.finding.faults") == "[]"
    both = pat.get("{audit}/picks/1/findings")
    expect both.int_at("items.size") == 2 and both.text_at("items.0.note") == "asked twice"
  })
}

test "a finding needs the auditor, a picked line and all four facts" with scenarios {
  with_server(() => {
    (ann, pat, audit) = drawn_audit([entry(100), entry(0)])
    expect is_refused(scenes.record(pat, audit, 1, :missing), 403, "not_auditor")
    for number in [0, 2, 3] {
      expect scenes.record(ann, audit, number, :missing).status() == 404
    }

    expect is_refused(scenes.record(ann, scenes.open_audit(ann), 1, :missing), 409, "not_drawn")

    partial = `{"evidence":{"status":"seen","document":"bill","quantity":100}}`
    expect ann.post("{audit}/picks/1/findings", partial).status() == 400
    huge = Seen { ..seen(1_000_000_000_000), factor: 2 }
    expect is_refused(scenes.record(ann, audit, 1, :seen(huge)), 400, "too_large")
    expect ann.get("{audit}/sample").int_at("unexamined") == 1
  })
}

test "a no-break space after a line's unit is no error, and adds no lines" with scenarios {
  with_server(() => {
    (ann, _, audit) = drawn_audit([Entry { ..entry(100), unit: "litre\u{a0}" }, entry(0)])
    recorded = scenes.record(ann, audit, 1, :seen(seen(100)))
    expect recorded.json_at("finding.faults") == "[]" and recorded.int_at("extra_lines.size") == 0
  })
}

test "an error adds the lines of a Turkish activity in capitals, but an accent counts"
    with scenarios {
  with_server(() => {
    (activity, other, extra): (Activity, Activity, List<Int>) =
      each(("Elektrik", "ELEKTRİK", [2, 3, 4]), ("Isı", "ISI", [2, 3, 4]), ("Emile", "Émile", []))
    lines = [entry(1_000, activity)] + List.filled(3, entry(0, other))
    (ann, _, audit) = drawn_audit(lines, scenes.interval(1_000))
    _ = scenes.record(ann, audit, 1, :missing)
    expect picked(ann, audit, "extra") == extra
  })
}

test "a unit's accent counts, but not how it was typed" with scenarios {
  with_server(() => {
    (ann, _, audit) = drawn_audit([Entry { ..entry(100), unit: "unite\u{301}" }, entry(0)])
    agrees = scenes.record(ann, audit, 1, :seen(Seen { ..seen(100), unit: "unit\u{e9}" }))
    expect agrees.json_at("finding.faults") == "[]" and agrees.int_at("extra_lines.size") == 0
    differs = scenes.record(ann, audit, 1, :seen(Seen { ..seen(100), unit: "unite" }))
    expect differs.json_at("finding.faults") == `["unit"]`
  })
}

// Whatever the start, the sample is lines 1 and 2, since the others claim nothing. Line 3 is the
// only one that isn't diesel.
fn two_large_lines() -> List<Entry> {
  [entry(100), entry(100), entry(0, "gas")] + List.filled(7, entry(0))
}

test "an error adds similar lines once, and an error in one of those adds more" with scenarios {
  with_server(() => {
    (ann, _, audit) = drawn_audit(two_large_lines())
    expect scenes.record(ann, audit, 2, :seen(seen(100))).int_at("extra_lines.size") == 0
    expect scenes.record(ann, audit, 1, :seen(seen(90))).int_at("extra_lines.0.number") == 4
    for evidence in [Evidence.missing, :seen(seen(100)), :seen(seen(80))] {
      expect scenes.record(ann, audit, 1, evidence).int_at("extra_lines.size") == 0
      expect picked(ann, audit, "extra") == [4, 5, 6]
    }

    _ = scenes.record(ann, audit, 5, :seen(seen(1)))
    expect picked(ann, audit, "extra") == [4, 5, 6, 7, 8, 9]
    picks = ann.get("{audit}/picks")
    expect picks.int_at("items.2.because_of") == 1 and picks.int_at("items.5.because_of") == 5
  })
}

test "equal extra lines go by their numbers, and show where they lay" with scenarios {
  with_server(() => {
    (ann, _, audit) = drawn_audit([entry(100)] + List.filled(50, entry(2)))
    random = picked(ann, audit, "random")
    recorded = scenes.record(ann, audit, 1, :missing)
    listed = ann.get("{audit}/inventory")
    for i, number in [2, 3, 4, 5].filter(number => not random.has(number)).first_items(3) {
      expect recorded.json_at("extra_lines.{i}") == listed.json_at("items.{number - 1}")
    }
  })
}

test "missing evidence widens testing like any error, and its line stays in the sample"
    with scenarios {
  with_server(() => {
    (ann, _, audit) = drawn_audit(two_large_lines())
    _ = scenes.record(ann, audit, 1, :missing)
    expect picked(ann, audit, "large") == [1, 2] and picked(ann, audit, "random") == []
    expect picked(ann, audit, "extra") == [4, 5, 6]
  })
}

test "errors that are recorded at the same time each get their own extra lines" with scenarios {
  with_server(() => {
    (ann, _, audit) = drawn_audit(two_large_lines())
    replies = simulate(
      only: [],
      () => tasks.map([1, 1, 2], number => scenes.record(ann, audit, number, :missing)),
    )
    expect replies.map(reply => reply.int_at("extra_lines.size")).sorted() == [0, 3, 3]
    expect picked(ann, audit, "extra") == [4, 5, 6, 7, 8, 9]
  })
}

test "whatever fails, an error is saved with its extra lines, and a retry saves it once"
    with scenarios {
  with_server(() => {
    (ann, _, audit) = drawn_audit(two_large_lines())
    retrying = ann.with_header("idempotency-key", "k")
    reply = simulate(() => scenes.record(retrying, audit, 1, :missing))
    saved = ann.get("{audit}/picks/1/findings").int_at("items.size")
    if reply.end is :status(201) { expect saved == 1 }
    expect picked(ann, audit, "extra").size == 3 * saved

    expect scenes.record(retrying, audit, 1, :missing).int_at("extra_lines.size") == 3
    expect ann.get("{audit}/picks/1/findings").int_at("items.size") == 1
  })
}

fn lines_added(recorded: scenarios.Reply) -> Int { recorded.int_at("extra_lines.size") }

fn ten_is_trivial() -> Text { scenes.usual_terms_with(`"trivial_kg":10`) }

test "a trivial error in an extra line adds no lines, but is still an error" with scenarios {
  with_server(() => {
    (ann, pat, audit) = drawn_audit(scenes.diesel_lines(), ten_is_trivial())
    random = picked(ann, audit, "random")[0]
    expect lines_added(scenes.record(ann, audit, random, supporting(499))) == 3

    extra = picked(ann, audit, "extra")
    expect lines_added(scenes.record(ann, audit, extra[0], supporting(490.001))) == 0
    expect lines_added(scenes.record(ann, audit, extra[1], supporting(490.001))) == 0
    expect pat.get("{audit}/picks?show=errors").int_at("items.size") == 3
    expect lines_added(scenes.record(ann, audit, extra[2], supporting(510))) == 3
    expect lines_added(scenes.record(ann, audit, extra[0], :missing)) == 3

    issued = scenes.finish(ann, audit)
    expect issued.int_at("extra.examined") == 9 and issued.int_at("extra.errors") == 3
    expect issued.json_at("known.overstated_kg") == "510.999"
    expect issued.json_at("known.understated_kg") == "10.000"
    scenes.expect_conclusion(issued, 3_003.5, 3_000, "acceptable")
  })
}

test "each finding on an extra line is trivial or not by itself" with scenarios {
  with_server(() => {
    (ann, _, audit) = drawn_audit(scenes.diesel_lines(), ten_is_trivial())
    _ = scenes.record(ann, audit, picked(ann, audit, "random")[0], :missing)
    extra = picked(ann, audit, "extra")[0]
    wrong_unit = Evidence.seen(Seen { ..seen(500), unit: "gallon" })
    for trivial in [supporting(509.999), supporting(490.001), wrong_unit] {
      expect lines_added(scenes.record(ann, audit, extra, trivial)) == 0
    }

    expect lines_added(scenes.record(ann, audit, extra, supporting(490))) == 3
    expect lines_added(scenes.record(ann, audit, extra, :missing)) == 0
  })
}

test "a large line's error is never trivial, nor is missing evidence" with scenarios {
  with_server(() => {
    (ann, _, audit) = drawn_audit([entry(2_000)] + List.filled(9, entry(1)), ten_is_trivial())
    expect lines_added(scenes.record(ann, audit, 1, supporting(1_999.999))) == 3
    expect lines_added(scenes.record(ann, audit, picked(ann, audit, "extra")[0], :missing)) == 3
  })
}

test "nothing is trivial unless the draw says so" with scenarios {
  with_server(() => {
    basis = each(scenes.usual_terms, scenes.interval(1_000)[..])
    (ann, _, audit) = drawn_audit(scenes.diesel_lines(), basis)
    _ = scenes.record(ann, audit, picked(ann, audit, "random")[0], :missing)
    extra = picked(ann, audit, "extra")[0]
    expect lines_added(scenes.record(ann, audit, extra, :seen(Seen {
      ..seen(500),
      unit: "gallon",
    }))) == 3
  })
}
