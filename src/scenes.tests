// Helpers for the tests that run the real server on a simulated network, disk and clock.
import json { Json, RawJson }
import server/scenarios { Reply, TestClient, anonymous, as_user }
import ./emissions { Kg, Quantity }
import ./evidence { Evidence }
import ./fixtures
import ./inventory { Entry }
import ./main
import ./period { Period }

pub fn with_server(scene: fn()) { scenarios.run(main.main, scene) }

pub fn sign_up(name: Str) -> TestClient {
  as_user(name).with_login(anonymous().post("/join", "name={name}&password={name}+password", :form))
}

pub fn log_in(name: Str) -> TestClient {
  as_user(name)
    .with_login(anonymous().post("/login", "name={name}&password={name}+password", :form))
}

// The details that an audit is opened with.
pub fn opening(
  client: Str = "Acme",
  partner: Str = "pat",
  period: Period = fixtures.year(),
) -> Text {
  json.object().put("client", client).put("period", period).put("partner", partner).finish()
}

pub fn is_refused(reply: Reply, status: Int, code: Str) -> Bool {
  reply.status() == status and reply.text_at("error") == code
}

// These three take a new audit as far as their names say, and return its path.
pub fn open_audit(auditor: TestClient, details: Str = opening()) -> Text {
  "/audits/{auditor.post("/audits", details).text_at("id")}"
}

pub fn open_loaded(auditor: TestClient, entries: List<Entry>, details: Str = opening()) -> Text {
  audit = open_audit(auditor, details)
  expect load(auditor, audit, entries).status() == 200
  audit
}

pub fn open_drawn(
  auditor: TestClient,
  entries: List<Entry>,
  basis: Str = interval(100),
  details: Str = opening(),
) -> Text {
  audit = open_loaded(auditor, entries, details)
  expect auditor.post("{audit}/sample", basis).status() == 201
  audit
}

// Signs up Ann and her partner Pat, and returns them with the path of an audit that she has drawn.
pub fn drawn_audit(
  entries: List<Entry>,
  basis: Str = interval(100),
) -> (TestClient, TestClient, Text) {
  (ann, pat) = (sign_up("ann"), sign_up("pat"))
  (ann, pat, open_drawn(ann, entries, basis))
}

pub fn correct(auditor: TestClient, audit: Str, client: Str) -> Reply {
  auditor.patch(audit, json.object().put("client", client).finish())
}

pub fn load(auditor: TestClient, audit: Str, entries: List<Entry>) -> Reply {
  auditor.put("{audit}/inventory", json.object().put("lines", entries).finish())
}

pub fn draw(auditor: TestClient, audit: Str, interval_kg: Int) -> Reply {
  auditor.post("{audit}/sample", interval(interval_kg))
}

// A draw's basis is either an interval or terms.
pub fn interval(kg: Int) -> Text { json.object().put("interval_kg", kg).finish() }

// These terms give an interval of 1,000 kg.
pub const usual_terms = `{"materiality_kg":4600,"confidence":95,"expected_kg":1000}`

pub fn usual_terms_with(member: Str) -> Text { usual_terms.replace("}", ",{member}}") }

// One line of 2,000 kg and then twenty of 500 kg, of which no two are similar.
pub fn usual_lines() -> List<Entry> {
  List.filled_by(21, index => fixtures.entry(if index == 0 { 2_000 } else { 500 }, "fuel {index}"))
}

// The same, but the twenty are all diesel.
pub fn diesel_lines() -> List<Entry> {
  [fixtures.entry(2_000, "gas")] + List.filled(20, fixtures.entry(500))
}

data Page is Json { items: List<RawJson>, next: Text? }

// The items on every page of a list. `path` may have a query of its own.
fn all_items<T: Json + Owned>(client: TestClient, path: Str) -> List<T> {
  var items = List<T>(), asked = "{path}"
  loop {
    page = json.decode<Page>(client.get(asked).body)
    for item in page.items { items.push(item.decode<T>()) }
    asked = "{path}{if path.has('?') { "&" } else { "?" }}from={page.next else return items}"
  }
}

data ListedLine is Json { number: Int, quantity: Quantity, offset_kg: Kg }
data ListedPick is Json { reason: Text, line: ListedLine }

// The numbers of the lines that were picked for this reason.
pub fn picked(client: TestClient, audit: Str, reason: Str) -> List<Int> {
  all_items<ListedPick>(client, "{audit}/picks")
    .filter(pick => pick.reason == reason)
    .map(pick => pick.line.number)
}

// Where each line lies, in the order of their numbers.
pub fn offsets_in_grams(client: TestClient, audit: Str) -> List<Int> {
  all_items<ListedLine>(client, "{audit}/inventory").map(line => line.offset_kg.units)
}

pub fn record(auditor: TestClient, audit: Str, number: Int, evidence: Evidence) -> Reply {
  auditor.post("{audit}/picks/{number}/findings", "\{\"evidence\":{json.encode(evidence)}}")
}

// Records evidence that agrees for each pick that has no finding, and issues the report.
pub fn finish(auditor: TestClient, audit: Str) -> Reply {
  for pick in all_items<ListedPick>(auditor, "{audit}/picks?show=unexamined") {
    _ = record(auditor, audit, pick.line.number, fixtures.supporting(pick.line.quantity))
  }

  auditor.post("{audit}/report", "")
}

pub fn expect_conclusion(report: Reply, overstated: Kg, understated: Kg, verdict: Str) {
  limit = json.object().put("overstated_kg", overstated).put("understated_kg", understated)
  expect report.json_at("conclusion")
    == json.object().object("upper_limit", limit).put("verdict", verdict).finish()
}

// An item of a report's `other_draws`, as a client reads it.
pub data ListedDraw is Json { id: Text, drawn_at: Moment, errors: Int }

pub fn other_draws_in(report: Reply) -> List<ListedDraw> {
  json.decode_strict<List<ListedDraw>>(report.json_at("other_draws"))
}
