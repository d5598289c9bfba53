// One member stores all that the server lets her, and another auditor can still work.
import exec
import json { RawJson }
import web
import ./served { missing, open_audit, put, sign_up, start }

fn csv_of(lines: Size) -> Text {
  row = "d,a,1,u,2026-01-01,2026-01-31,1\n"
  "document,activity,quantity,unit,from,to,factor\n" + row.repeat(lines)
}

fn drawn_audit(api: web.Client, lines: Size) -> Text {
  id = open_audit(api)
  _ = api.request("/audits/{id}/inventory.csv", put("text/csv", csv_of(lines)))
  _ = api.post_json<RawJson>("/audits/{id}/sample", `{"interval_kg":1}`)
  id
}

fn main() {
  server = start([exec.EnvVar { name: "STET_MEMORY", value: "2G" }])
  (ann, eve, _) = (sign_up("ann"), sign_up("eve"), sign_up("pat"))
  for _ in 0..1_000 {
    _ = drawn_audit(eve, 50_000) catch _ { break }
  }

  id = drawn_audit(ann, 1)
  _ = ann.post_json<RawJson>("/audits/{id}/picks/1/findings", missing)
  _ = ann.post_json<RawJson>("/audits/{id}/report", "\{}")
  _ = exec.stop(server, :kill, 0s)
}
