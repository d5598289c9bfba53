// Helpers for the scripts that run the built server.
import exec
import json { Json }
import settings
import web

data Login is Json { name: Text, password: Text }

// Starts the server, and waits until it says that it's ready.
pub fn start(take variables: List<exec.EnvVar> = []) -> exec.Child {
  program = settings.program("PROGRAM") else panic("PROGRAM isn't set")
  options = exec.Start {
    output: :pipe,
    error: :inherit,
    settings: variables,
    overrides: exec.any_environment(),
  }

  :started(server) = exec.start(program, options) else panic("the server didn't start")
  if Exec.stream(server, :output)?.next() is none { panic("the server didn't start") }
  server
}

pub fn kill(server: exec.Child) { _ = exec.stop(server, :kill, 0s) }

// Whatever the server says afterward was really on the disk.
pub fn restart(edit server: exec.Child) {
  kill(server)
  server = start()
}

pub fn sign_up(name: Str) -> web.Client { client_from("/join", name) }
pub fn log_in(name: Str) -> web.Client { client_from("/login", name) }

fn client_from(path: Url, name: Str) -> web.Client {
  url = settings.url("URL") else panic("URL isn't set")
  var api = web.Client { site: web.site(url) }
  login = Login { name, password: "a long password" }
  token = api.post_json<Joined>(path, json.encode(login)).token
  api.auth = web.bearer_from_secret(copy token, url)
  api
}

data Joined is Json { token: Text }
data Audit is Json { id: Text }

// The details that each audit is opened with.
pub const opening =
  `{"client":"Acme","period":{"from":"2026-01-01","to":"2026-12-31"},"partner":"pat"}`

pub fn open_audit(api: web.Client) -> Text { api.post_json<Audit>("/audits", opening).id }

pub fn correct(api: web.Client, id: Str, client: Str) {
  body = json.object().put("client", client).finish()
  if api.send("/audits/{id}", web.Request { ..post(body), method: "PATCH" }).status() != 200 {
    panic("a correction was refused")
  }
}

pub fn put(content_type: Str, body: Str) -> web.Request {
  web.Request { method: "PUT", body: :bytes(content_type, body.bytes) }
}

pub fn post(body: Str) -> web.Request {
  web.Request { method: "POST", body: :bytes("application/json", body.bytes) }
}

// A line for January whose factor is 1, so that it claims `kg`.
pub data Row { kg: Int, document: Text = "bill", activity: Text = "gas", unit: Text = "kWh" }

// An inventory of this many copies of the row.
pub fn csv_of(row: Row, count: Size) -> Text {
  line = "{row.document},{row.activity},{row.kg},{row.unit},2026-01-01,2026-01-31,1\n"
  "document,activity,quantity,unit,from,to,factor\n" + line.repeat(count)
}

// Opens an audit, loads this many copies of the row and returns the audit's id.
pub fn open_loaded(api: web.Client, row: Row, count: Size) -> Text {
  id = open_audit(api)
  _ = api.request("/audits/{id}/inventory.csv", put("text/csv", csv_of(row, count)))
  id
}

pub const missing = `{"evidence":{"status":"missing"}}`

// A finding of a bill for January, whose factor is 1.
pub fn seen(quantity: Str, unit: Str) -> Text {
  finding = `{"evidence":{"status":"seen","document":"bill","quantity":QUANTITY,"unit":"UNIT",`
    + `"factor":1,"period":{"from":"2026-01-01","to":"2026-01-31"}}}`
  finding.replace("QUANTITY", quantity).replace("UNIT", unit)
}

pub data OtherDraw is Json { id: Text, errors: Int }
data Issued is Json { other_draws: List<OtherDraw> }
pub data Line is Json { number: Int }
pub data Pick is Json { line: Line }
pub data Picks is Json { items: List<Pick> }

// Records the only pick's evidence as missing, issues the report and returns its other draws.
pub fn report_missing(api: web.Client, id: Str) -> List<OtherDraw> {
  number = api.get_json<Picks>("/audits/{id}/picks").items[0].line.number
  _ = api.post_json<json.RawJson>("/audits/{id}/picks/{number}/findings", missing)
  api.post_json<Issued>("/audits/{id}/report", "\{}").other_draws
}
