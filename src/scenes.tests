// Helpers for the tests that run the real server on a simulated network, disk and clock.
import json { Json }
import server/scenarios { Reply, TestClient, anonymous, as_user }
import ./emissions { Kg, Quantity }
import ./evidence { Evidence }
import ./fixtures
import ./inventory { Entry }
import ./main
import ./period { Period }

pub fn with_server(scene: fn()) { scenarios.run(main.main, scene) }

pub fn sign_up(name: Str) -> TestClient {
  as_user(name).with_login(anonymous().post("/join", "name={name}&password={name}+password", :form))
}

pub fn log_in(name: Str) -> TestClient {
  as_user(name)
    .with_login(anonymous().post("/login", "name={name}&password={name}+password", :form))
}

pub fn terms(client: Str, partner: Str, period: Period = fixtures.year()) -> Text {
  json.object().put("client", client).put("period", period).put("partner", partner).finish()
}

pub fn is_refused(reply: Reply, status: Int, code: Str) -> Bool {
  reply.status() == status and reply.text_at("error") == code
}

// Opens an audit of 2026 whose partner is Pat, and returns its path.
pub fn open_audit(auditor: TestClient) -> Text {
  "/audits/{auditor.post("/audits", terms("Acme", "pat")).text_at("id")}"
}

pub fn correct(auditor: TestClient, audit: Str, client: Str) -> Reply {
  auditor.patch(audit, json.object().put("client", client).finish())
}

pub fn load(auditor: TestClient, audit: Str, entries: List<Entry>) -> Reply {
  auditor.put("{audit}/inventory", json.object().put("lines", entries).finish())
}

pub fn draw(auditor: TestClient, audit: Str, interval_kg: Int) -> Reply {
  auditor.post("{audit}/sample", json.object().put("interval_kg", interval_kg).finish())
}

// These terms give an interval of 1,000 kg.
pub const usual_terms = `{"materiality_kg":4600,"confidence":95,"expected_kg":1000}`

pub fn usual_terms_with(member: Str) -> Text { usual_terms.replace("}", ",{member}}") }

// One line of 2,000 kg and then twenty of 500 kg, of which no two are similar.
pub fn usual_lines() -> List<Entry> {
  List.filled_by(21, index => fixtures.entry(if index == 0 { 2_000 } else { 500 }, "fuel {index}"))
}

// The same, but the twenty are all diesel.
pub fn diesel_lines() -> List<Entry> {
  [fixtures.entry(2_000, "gas")] + List.filled(20, fixtures.entry(500))
}

pub fn open_loaded(auditor: TestClient, entries: List<Entry>) -> Text {
  audit = open_audit(auditor)
  expect load(auditor, audit, entries).status() == 200
  audit
}

// The numbers of the lines that were picked for this reason.
pub fn picked(client: TestClient, audit: Str, reason: Str) -> List<Int> {
  picks = client.get("{audit}/picks")
  var numbers = List<Int>()
  for i in 0..picks.int_at("items.size") {
    if picks.text_at("items.{i}.reason") == reason {
      numbers.push(picks.int_at("items.{i}.line.number"))
    }
  }

  numbers
}

// Where each line lies, in the order of their numbers.
pub fn offsets_in_grams(client: TestClient, audit: Str) -> List<Int> {
  json.parse(client.get("{audit}/inventory").body)
    .at("items")
    .items()
    .map(line => line.at("offset_kg").decode<Kg>().units)
}

pub fn record(auditor: TestClient, audit: Str, number: Int, evidence: Evidence) -> Reply {
  auditor.post("{audit}/picks/{number}/findings", "\{\"evidence\":{json.encode(evidence)}}")
}

// Signs up Ann and her partner Pat, and draws an audit's sample at an interval of 100 kg.
pub fn drawn_audit(entries: List<Entry>) -> (TestClient, TestClient, Text) {
  (ann, pat) = (sign_up("ann"), sign_up("pat"))
  audit = open_audit(ann)
  _ = load(ann, audit, entries)
  expect draw(ann, audit, 100).status() == 201
  (ann, pat, audit)
}

// The same, but the draw has this body.
pub fn planned_audit(
  entries: List<Entry>,
  body: Str = usual_terms,
) -> (TestClient, TestClient, Text) {
  (ann, pat) = (sign_up("ann"), sign_up("pat"))
  audit = open_loaded(ann, entries)
  expect ann.post("{audit}/sample", body).status() == 201
  (ann, pat, audit)
}

// Records evidence that agrees for each pick that has no finding, and issues the report.
pub fn finish(auditor: TestClient, audit: Str) -> Reply {
  left = auditor.get("{audit}/picks?show=unexamined")
  for i in 0..left.int_at("items.size") {
    agrees = fixtures.supporting(json.decode<Quantity>(left.json_at("items.{i}.line.quantity")))
    _ = record(auditor, audit, left.int_at("items.{i}.line.number"), agrees)
  }

  auditor.post("{audit}/report", "")
}

pub fn expect_conclusion(report: Reply, overstated: Kg, understated: Kg, verdict: Str) {
  limit = json.object().put("overstated_kg", overstated).put("understated_kg", understated)
  expect report.json_at("conclusion")
    == json.object().object("upper_limit", limit).put("verdict", verdict).finish()
}

// An item of a report's `other_draws`, as a client reads it.
pub data ListedDraw is Json { id: Text, drawn_at: Moment, errors: Int }

pub fn other_draws_in(report: Reply) -> List<ListedDraw> {
  json.decode_strict<List<ListedDraw>>(report.json_at("other_draws"))
}
