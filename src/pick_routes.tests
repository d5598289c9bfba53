import server/scenarios
import ./evidence { Seen }
import ./fixtures { entry, seen }
import ./scenes { drawn_audit, is_refused, with_server }

test "the auditor works through the unexamined picks" with scenarios {
  with_server(() => {
    (ann, pat, audit) = drawn_audit([entry(100), entry(200), entry(300)])
    expect scenes.record(ann, audit, 1, :seen(seen(100))).json_at("finding.faults") == "[]"
    short = scenes.record(ann, audit, 3, :seen(seen(310)))
    expect short.json_at("finding.faults") == `["quantity"]`
    expect short.json_at("finding.misstated_kg") == "-10.000"

    expect pat.get("{audit}/sample").int_at("unexamined") == 1
    expect pat.get("{audit}/picks").int_at("items.size") == 3
    for (filter, number) in [("unexamined", 2), ("errors", 3)] {
      listed = pat.get("{audit}/picks?show={filter}")
      expect listed.int_at("items.size") == 1 and listed.int_at("items.0.line.number") == number
    }
  })
}

test "evidence that turns up late corrects a finding, and the first one is kept" with scenarios {
  with_server(() => {
    (ann, pat, audit) = drawn_audit([entry(100)])
    missing =
      ann.post("{audit}/picks/1/findings", `{"evidence":{"status":"missing"},"note":"asked twice"}`)
    expect missing.json_at("finding.faults") == `["missing_evidence"]`
    expect missing.json_at("finding.misstated_kg") == "100.000"
    _ = scenes.record(ann, audit, 1, :seen(seen(100)))

    expect pat.get("{audit}/sample").int_at("unexamined") == 0
    expect pat.get("{audit}/picks").json_at("items.0.finding.faults") == "[]"
    both = pat.get("{audit}/picks/1/findings")
    expect both.int_at("items.size") == 2 and both.text_at("items.0.note") == "asked twice"
  })
}

test "a finding needs the auditor, a picked line and all four facts" with scenarios {
  with_server(() => {
    (ann, pat, audit) = drawn_audit([entry(100), entry(0)])
    expect is_refused(scenes.record(pat, audit, 1, :missing), 403, "not_auditor")
    for number in [0, 2, 3] {
      expect scenes.record(ann, audit, number, :missing).status() == 404
    }

    expect is_refused(scenes.record(ann, scenes.open_audit(ann), 1, :missing), 409, "not_drawn")

    partial = `{"evidence":{"status":"seen","document":"bill","quantity":100}}`
    expect ann.post("{audit}/picks/1/findings", partial).status() == 400
    huge = Seen { ..seen(1_000_000_000_000), factor: 2 }
    expect is_refused(scenes.record(ann, audit, 1, :seen(huge)), 400, "too_large")
    expect ann.get("{audit}/sample").int_at("unexamined") == 1
  })
}
