// Helpers for the scripts named before_*, which each start the built server on the data that an
// earlier release wrote. A scene can't do this, since it only has fake password hashes.
import exec
import io
import json { Json, RawJson }
import web
import ./served { log_in, start }

// `files` are those of the old data folder, by name. Returns the server, and clients for Ann and
// Pat, who are the auditor and her partner in every release's data.
pub fn start_on(files: [(Str, [u8])]) -> (exec.Child, web.Client, web.Client) {
  io.make_folders("data")
  for (name, bytes) in files { io.save("data/{name}", bytes) }

  server = start()
  (server, log_in("ann"), log_in("pat"))
}

pub data Audit is Json { id: Text, client: Text }
data Audits is Json { items: List<Audit> }

// The newest comes first.
pub fn audits_of(api: web.Client) -> List<Audit> { api.get_json<Audits>("/audits").items }

pub fn check_report(api: web.Client, id: Str, expected: Str) {
  if api.get_json<RawJson>("/audits/{id}/report").json() != expected {
    panic("the old report has changed")
  }
}
