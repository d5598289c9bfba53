// Tests of the other draws that a report lists.
import json
import server/scenarios { Reply, TestClient }
import ./fixtures { entry, seen }
import ./scenes { ListedDraw, draw, load, other_draws_in, picked, record, sign_up, with_server }

// The item that should stand for the audit at this path.
fn listing(reader: TestClient, audit: Str, errors: Int) -> ListedDraw {
  drawn_at = json.decode<Moment>(reader.get("{audit}/sample").json_at("drawn_at"))
  ListedDraw { id: audit.trim_prefix("/audits/"), drawn_at, errors }
}

// Draws one of two lines of 500 kg, and returns the audit's path.
fn drawn(auditor: TestClient) -> Text {
  audit = scenes.open_audit(auditor)
  _ = load(auditor, audit, [entry(500), entry(500, "gas")])
  expect draw(auditor, audit, 1_000).status() == 201
  audit
}

// Records that the pick's evidence agrees, and issues the report.
fn issue_clean(auditor: TestClient, audit: Str) -> Reply {
  _ = record(auditor, audit, picked(auditor, audit, "random")[0], :seen(seen(500)))
  auditor.post("{audit}/report", "")
}

test "a report tells the partner about a draw that was left with missing evidence" with scenarios {
  with_server(() => {
    (ann, pat) = (sign_up("ann"), sign_up("pat"))
    a = drawn(ann)
    _ = record(ann, a, picked(ann, a, "random")[0], :missing)
    b = drawn(ann)
    issued = issue_clean(ann, b)
    for total in ["known", "projected"] { expect issued.json_at("{total}.net_kg") == "0.000" }
    expect other_draws_in(issued) == [listing(ann, a, errors: 1)]
    expect pat.get("{b}/report").body == issued.body
  })
}
